// --wind, --forking, --curl and --seed.

import server/scenarios { CommandResult, run_command }
import ../main { with_tool }
import ./helpers { drawn_lines, expect_directions, five }

test "each option changes the map" with scenarios {
  option = each("--wind 10", "--forking 10", "--curl 0", "--seed -7")
  with_tool(() => {
    changed = run_command("bank {option}")
    expect changed.exit_code == 0 and changed != run_command("bank")
  })
}

test "the dials and the seed work together" with scenarios {
  dials = "--wind 9 --forking 8 --curl 8 --seed -7"
  directions = """
    Doormat to Open Air, with three changes
    From Doormat, take the Post Office line.
      36 minutes, through Post Office Someday.
    At Dither Cross, change to the Gym line.
      11 minutes, non-stop.
    At Kettle Circus, change to the Vet line.
      22 minutes, through Dawdle Junction.
    At Biscuit Green, change to the Tax Return line.
      47 minutes, through Blanket Cross.
    Alight at Open Air. Allow 116 minutes, on six legs.
    """
  expect_directions(dials, directions, input: "post office\nvet\ngym\ntax return\n")
}

// Counts the different curves in a map's twigs, by their control points.
fn bends(svg: Str) -> Int {
  drawn_lines(svg).sum(line => {
    Set.of(line.split('Q').list()[1..].map(curve => curve.words().list()[..2].join(" "))).size
  })
}

test "--curl 10 draws more bends than --curl 7" with scenarios {
  with_tool(() => {
    expect run_command("--curl 10 -o curly.svg", input: five) == CommandResult {}
    curly = scenarios.read_file("curly.svg") else panic("it was saved")
    expect bends(curly) > bends(run_command("--curl 7", input: five).stdout)
  })
}
