// What the lines are called.

import server/scenarios { CommandResult, run_command }
import ../main { with_tool }
import ./helpers { expect_directions, line_names }

test "the key lists each line, and tells the weather" with scenarios {
  with_tool(() => {
    svg = run_command("--wind 10", input: "go to the post office\nbank\nbank\n").stdout
    for text in [">Post Office line<", ">Bank line<", ">Bank Again line<", "blowing a gale"] {
      expect svg.contains(text)
    }
  })
}

test "names that only differ in capitals are told apart, and keep their capitals" with scenarios {
  with_tool(() => {
    expect run_command("bank BANK Bank 'OPEN AIR' -o capitals.svg") == CommandResult {}
    expect line_names(scenarios.read_file("capitals.svg") else panic("it was saved"))
      == ["Bank", "BANK Again", "Bank 3", "OPEN AIR Again"]
  })
}

test "an errand that fits keeps its last word" with scenarios {
  list = "turn heating on\nturn heating off\nbuy vitamin A\nwrite to the council about the bins\n"
  directions = """
    Doormat to Open Air, with three changes
    From Doormat, take the Turn Heating On line.
      26 minutes, through Turn Heating On Someday.
    At Dither Cross, change to the Buy Vitamin A line.
      24 minutes, non-stop.
    At Kettle Circus, change to the Turn Heating Off line.
      29 minutes, through Turn Heating Off By Friday.
    At Biscuit Green, change to the Write to Council line.
      21 minutes, non-stop.
    Alight at Open Air. Allow 100 minutes, on six legs.
    """
  expect_directions("", directions, input: list)
}

test "an errand that looks like an option goes after --, and a long word is cut" with scenarios {
  directions = """
    Doormat to Open Air, with no changes
    From Doormat, take the -supercalifragilist… line.
      28 minutes, through -supercalifragilist… Eventually.
    Alight at Open Air. Allow 28 minutes, on six legs.
    """
  expect_directions("-- -supercalifragilisticexpialidocious", directions)
}
