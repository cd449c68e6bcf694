// Finishing errands with --done.

import server/scenarios { CommandResult, run_command }
import ../main { with_tool }
import ../palette
import ./helpers { drawn_lines, expect_directions, five, line_names }

test "a finished errand leaves nothing behind, and the others stay as they were" with scenarios {
  with_tool(() => {
    expect run_command("--done ' BUY  milk' -o milk.svg", input: five) == CommandResult {}
    svg = scenarios.read_file("milk.svg") else panic("it was saved")
    before = drawn_lines(run_command("", input: five).stdout)
    expect drawn_lines(svg) == before[..3] + before[4..]
    expect svg.count("class='interchange'") == 9
    expect not svg.contains("Milk") and not svg.contains(palette.line_color(3))
    expect line_names(svg) == ["Post Office", "Call Dentist", "Bank", "Dry Cleaning"]

    key = svg.cut_text("id=\"notices\"").1?.cut_text("id=\"directions\"").0 else ""
    expect before[4].contains("#9063ad") and key.contains("#9063ad")
  })
}

test "finishing the last errands is the same as leaving them off" with scenarios {
  kept = each(1..5)
  options = each("", "--wind 10 --seed 3", "--hurry")
  list = ["bank", "vet", "BANK", "gym", "bank"]
  done = ["Bank", "Vet", "BANK Again", "Gym", "Bank 3"][kept..].map(name => "--done '{name}'")
  with_tool(() => {
    shorter = run_command(options, input: list[..kept].join("\n"))
    expect shorter.exit_code == 0
    expect run_command("{options} {done.join(" ")}", input: list.join("\n")) == shorter
  })
}

test "the order of --done doesn't matter, and nor does naming a line twice" with scenarios {
  with_tool(() => {
    once = run_command("--done 'Post Office' --done Bank", input: five)
    expect line_names(once.stdout) == ["Call Dentist", "Buy Milk", "Dry Cleaning"]
    expect run_command("--done bank --done postoffice --done BANK", input: five) == once
    expect line_names(run_command("bank vet --done bank --done bank").stdout) == ["Vet"]
  })
}

test "a line keeps its name when the one that it's named after is done" with scenarios {
  with_tool(() => {
    expect line_names(run_command("bank bank bank --done bank").stdout) == ["Bank Again", "Bank 3"]
    expect run_command("bank bank --done bank --to bank").exit_code == 2
  })
}

test "when every errand is done, the door is clear" with scenarios {
  with_tool(() => {
    scenarios.write_file("map.svg", "yesterday")
    for out in ["", "-o map.svg"] {
      expect run_command("--done Vet --done Bank {out}", input: "bank\nvet\n") == CommandResult {
        exit_code: 2,
        stderr: "doormat: every errand is done, so the door is clear\n",
      }
    }

    expect scenarios.read_file("map.svg") == "yesterday"
  })
}

test "the scenic journey is planned on the heap that's left" with scenarios {
  directions = """
    Doormat to Open Air, with one change
    From Doormat, take the Bank line.
      15 minutes, through Bank After Lunch.
    At Dither Cross, change to the Vet line.
      20 minutes, non-stop.
    Alight at Open Air. Allow 35 minutes, on six legs.
    """
  expect_directions("--done 'Bank Again'", directions, input: "bank\nvet\nbank\n")
}

test "the scenic journey stays if it doesn't need the last weed" with scenarios {
  with_tool(() => {
    expect run_command("--done 'Dry Cleaning' --directions", input: five)
      == run_command("--directions", input: five)
  })
}

test "what's left may take more than three changes to climb" with scenarios {
  directions = """
    Doormat to Open Air, with 4 changes
    From Doormat, take the Council line.
      18 minutes, through Council Parkway.
    At Dither Cross, change to the Insurance line.
      28 minutes, through Insurance Later On, Insurance In Spring.
    At Kettle Circus, change to the Bread line.
      24 minutes, through Linger Junction, Cushion Park.
    At Biscuit Green, change to the School line.
      11 minutes, through School Presently.
    At Slipper Corner, change to the Passport line.
      32 minutes, through Passport If Dry.
    Alight at Open Air. Allow 113 minutes, on six legs.
    """
  expect_directions("milk council insurance school tax bread passport --done milk", directions)
}

test "a journey's options apply to the map that's left" with scenarios {
  done = "--done 'dry cleaning' --done 'buy milk' --done 'Dry Cleaning'"
  directions = """
    Doormat to Bank, with two changes
    From Doormat, take the Post Office line.
      23 minutes, non-stop.
    At ring 1, change to the Call Dentist line.
      19 minutes, non-stop.
    At Kettle Circus, change to the Bank line.
      18 minutes, non-stop.
    Alight at Bank. Allow 60 minutes, on six legs.
    """
  expect_directions("{done} --to Bank --hurry", directions, input: five)
}

test "--avoid closes the line that it names, when an earlier errand is done" with scenarios {
  directions = """
    Bank to Chemist, with two changes
    From Bank, take the Bank line.
      26 minutes, through Bank Someday, Dither Cross, Blanket Cross, Bank In Theory.
    At Slipper Corner, change to the Gym line.
      14 minutes, through Potter Circus.
    At Biscuit Green, change to the Chemist line.
      12 minutes, non-stop.
    Alight at Chemist. Allow 52 minutes, on six legs.
    """
  expect_directions(
    "--done vet --avoid haircut --from Bank --to Chemist",
    directions,
    input: "bank\nvet\ngym\nlibrary\nhaircut\nchemist\n",
  )
}

test "finishing \"check\" leaves \"check in\" to do" with scenarios {
  directions = """
    Doormat to Open Air, with one change
    From Doormat, take the Gym line.
      18 minutes, non-stop.
    At Dither Cross, change to the Check In line.
      26 minutes, non-stop.
    Alight at Open Air. Allow 44 minutes, on six legs.
    """
  expect_directions("gym 'check in' check --done check", directions)
}

test "an errand can be finished by its own words, but a line's name comes first" with scenarios {
  done = "--done bank --done 'Call the  DENTIST' --done 'go to the bank'"
  list = "gym\nvet\ngo to the bank\nbank\n- [ ] call the dentist\n"
  directions = """
    Doormat to Open Air, with two changes
    From Doormat, take the Gym line.
      19 minutes, non-stop.
    At Dither Cross, change to the Vet line.
      29 minutes, through Vet Perhaps, Vet By Friday.
    At Kettle Circus, change to the Bank Again line.
      44 minutes, through Bank Again (Closed).
    Alight at Open Air. Allow 92 minutes, on six legs.
    """
  expect_directions(done, directions, input: list)
}

test "a ticked line is still skipped, so it can't be named" with scenarios {
  list = "[x] gym\nbank\nvet\n"
  with_tool(() => {
    expect run_command("--done bank", input: list) == run_command("bank vet --done bank")
    expect run_command("--done gym", input: list) == CommandResult {
      exit_code: 2,
      stderr: "doormat: there's no line called \"gym\" on this map\n",
    }
  })
}

// Errands whose words are often another's words, or another's name.
const namesakes: List<Text> = [
  "bank", "go to the bank", "Go to the BANK", "bank again", "doormat", "call the vet", "call vet",
]

type Namesake = Int where 0 <= it < namesakes.size
type Namesakes = List<Namesake> where 1 <= it.size <= 5

// Returns the name of the line that's meant. Each line is given as its name and its errand.
fn line_meant(typed: Str, lines: [(Text, Text)]) -> Text? {
  wanted = typed.lower_ascii()
  by_name = lines.first_where(line => line.0.lower_ascii() == wanted)
  by_words = lines.first_where(line => line.1.lower_ascii() == wanted)
  (try (by_name else by_words)).0
}

test "words mean the line of that name, or else the first errand with them" (
  chosen: Namesakes,
  finished: Namesake,
) with scenarios {
  list: List<Text> = ["gym"] + chosen.map(number => namesakes[number])
  input = list.map(errand => "- [ ] {errand}\n").join("")
  with_tool(() => {
    key = line_names(run_command("", input: input).stdout)
    lines = List.filled_by(list.size, number => (key[number], list[number]))
    done = run_command("--done '{namesakes[finished]}'", input: input)
    gone = line_meant(namesakes[finished], lines) else {
      expect done.exit_code == 2 and done.stderr.contains("no line")
      return
    }

    expect line_names(done.stdout) == key.filter(name => name != gone)

    // This journey is never closed, so there's always a map to compare.
    asked = "--done '{gone}' --to Gym"
    for typed in namesakes {
      closed = run_command("{asked} --avoid '{typed}'", input: input)
      if line_meant(typed, lines.filter(line => line.0 != gone)) is some(name) {
        expect closed.exit_code == 0
        expect closed == run_command("{asked} --avoid '{name}'", input: input)
      } else {
        expect closed.exit_code == 2 and closed.stderr.contains("no line")
      }
    }
  })
}
