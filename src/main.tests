import shlex
import server/scenarios { CommandResult, run_command }
import ./palette

fn with_tool(scene: fn()) { scenarios.run(main, autostart: false, scene) }

// Expects `--directions` to print just these, with a line feed after the last.
fn expect_directions(arguments: Str, directions: Str, input: Str = "") {
  with_tool(() => expect_printed(arguments, directions, input))
}

// The same with `-o`. Returns the map that was saved.
fn saved_with_directions(arguments: Str, directions: Str, input: Str) -> Text {
  var svg = ""
  with_tool(() => {
    expect_printed("-o map.svg {arguments}", directions, input)
    svg = scenarios.read_file("map.svg") else panic("it was saved")
  })

  svg
}

fn expect_printed(arguments: Str, directions: Str, input: Str) {
  expect run_command("--directions {arguments}", input: input)
    == CommandResult { stdout: "{directions}\n" }
}

test "errands come from the arguments or from standard input, a line for each" with scenarios {
  with_tool(() => {
    printed = run_command("bank dentist")
    expect printed.exit_code == 0 and printed.stderr == ""
    expect printed.stdout.count("class=\"line\"") == 2
    expect run_command("", input: "bank\n\ndentist\n") == printed
  })
}

test "--out saves what would have been printed" with scenarios {
  with_tool(() => {
    expect run_command("bank -o map.svg") == CommandResult {}
    expect scenarios.read_file("map.svg") == run_command("bank").stdout
    expect run_command("bank -o nowhere/map.svg").exit_code == 1
  })
}

test "each option changes the map" with scenarios {
  option = each("--wind 10", "--forking 10", "--curl 0", "--seed -7")
  with_tool(() => {
    changed = run_command("bank {option}")
    expect changed.exit_code == 0 and changed != run_command("bank")
  })
}

test "mistakes are refused" with scenarios {
  with_tool(() => {
    expect run_command("", input: " \n") == CommandResult {
      exit_code: 2,
      stderr: "doormat: no errands were given, so the door is clear\n",
    }

    too_windy = run_command("bank --wind 11")
    expect too_windy.exit_code == 2
      and too_windy.stdout == ""
      and too_windy.stderr.contains("0 to 10")
  })
}

test "an errand that isn't UTF-8 is refused, wherever it comes from" with scenarios {
  latin_1 = concat(["caf", [u8(0xe9)], "s"])
  with_tool(() => {
    expect run_command("", input: latin_1)
      == CommandResult { exit_code: 2, stderr: "doormat: \"-\": it isn't UTF-8 text\n" }
    expect run_command("bank {system.decode_file_name(latin_1)}")
      == CommandResult { exit_code: 2, stderr: "doormat: an errand isn't UTF-8 text\n" }
  })
}

test "a long input may be cut anywhere as it's read, but can't end inside a character"
    with scenarios {
  heading = "# {"x".repeat(each(0..3))}{"郵".repeat(50_000)}"
  with_tool(() => {
    expect run_command("", input: "\u{feff}{heading}\nbank") == run_command("bank")
    expect run_command("", input: concat(["bank\n", heading.bytes[..heading.size - 1]])).exit_code
      == 2
  })
}

test "the key lists each line, and tells the weather" with scenarios {
  with_tool(() => {
    svg = run_command("--wind 10", input: "go to the post office\nbank\nbank\n").stdout
    for text in [">Post Office line<", ">Bank line<", ">Bank Again line<", "blowing a gale"] {
      expect svg.contains(text)
    }
  })
}

// The names in a map's key, in order.
fn line_names(svg: Str) -> List<Text> {
  key = svg.cut_text("id=\"notices\"").1 else panic("a map has a key")
  key.split_text("</text>")
    .filter_map(row => row.cut_last('>').1?.strip_suffix(" line").map(name => "{name}"))
}

test "a pasted to-do list draws the map of its errands" with scenarios {
  list = """
    # Today
    - [ ] buy milk
    - [x] ring Mum
    1. go to the post office
      2) call the dentist
    •vet
    -
    ☐ gym

    """
  errands = "'buy milk' 'go to the post office' 'call the dentist' vet gym"
  with_tool(() => {
    expect run_command("-o pasted.svg", input: list) == CommandResult {}
    expect run_command("{errands} -o plain.svg") == CommandResult {}
    pasted = scenarios.read_file("pasted.svg") else panic("it was saved")
    expect line_names(pasted) == ["Buy Milk", "Post Office", "Call Dentist", "Vet", "Gym"]
    expect scenarios.read_file("plain.svg") == pasted
    expect run_command(shlex.join(list.lines())).stdout == pasted
  })
}

test "a whole list may be one argument" with scenarios {
  list = "# Today\n- [ ] bank\n- [x] haircut\n- [ ] vet\r\n- [ ] buy milk\n"
  directions = """
    Doormat to Open Air, with three changes
    From Doormat, take the Bank line.
      15 minutes, through Bank After Lunch.
    At Dither Cross, change to the Vet line.
      14 minutes, non-stop.
    At Kettle Circus, change to the Gym line.
      8 minutes, through Gym Tomorrow.
    At Biscuit Green, change to the Buy Milk line.
      41 minutes, through Dawdle Junction.
    Alight at Open Air. Allow 78 minutes, on six legs.
    """
  expect_directions("'{list}' gym", directions)
}

test "a carriage return, U+2028 or U+2029 ends a line of standard input" with scenarios {
  directions = """
    Doormat to Open Air, with two changes
    From Doormat, take the Bank line.
      15 minutes, through Bank After Lunch.
    At Dither Cross, change to the Vet line.
      23 minutes, non-stop.
    At Kettle Circus, change to the Gym line.
      25 minutes, through Teapot End, Dawdle Junction.
    Alight at Open Air. Allow 63 minutes, on six legs.
    """
  expect_directions("", directions, input: "# Today\rbank\u{2028}vet\u{2029}gym\r")
}

// How a line of a list starts, and whether that leaves it still to do.
table Start | marks: Str | is_to_do: Bool {
  bare      | ""         | true
  numbered  | "  1. "    | true
  unticked  | "- [ ] "   | true
  ticked    | "- [x] "   | false
  heading   | "# "       | false
}

table Ending          | typed: Str {
  line_feed           | "\n"
  carriage_return     | "\r"
  both                | "\r\n"
  line_separator      | "\u{2028}"
  paragraph_separator | "\u{2029}"
  blank_lines         | "\n\r \u{2029}"
}

data Row { start: Start, ending: Ending, ends_argument: Bool }

type Rows = List<Row> where it.size <= 6

test "each line that's still to do is one weed, however it's given" (rows: Rows) with scenarios {
  var arguments: List<Text> = [""], wanted = List<Text>()
  for number, row in rows {
    arguments[arguments.size - 1].add("{row.start.marks}job {number}{row.ending.typed}")
    if row.ends_argument { arguments.push("") }
    if row.start.is_to_do { wanted.push("Job {number}") }
  }

  arguments[arguments.size - 1].add("gym")
  with_tool(() => {
    printed = run_command("", input: arguments.join(""))
    expect printed.exit_code == 0 and line_names(printed.stdout) == wanted + ["Gym"]
    expect drawn_lines(printed.stdout).size == wanted.size + 1
    expect run_command(shlex.join(arguments)) == printed
  })
}

test "a list with nothing left to do is refused as an empty one is" with scenarios {
  done = "## Saturday\n- [x] bank\n2. [X]vet\n☑\u{fe0f} gym\n✅ haircut\n* [ ]\n•\n"
  with_tool(() => {
    refusal = run_command("", input: "")
    expect refusal.exit_code == 2 and refusal.stdout == "" and refusal.stderr.contains("errands")
    expect run_command("", input: done) == refusal
    expect run_command("'[x] bank' 3.", input: "vet\n") == refusal
  })
}

test "what only looks like a list's mark is part of the errand" with scenarios {
  list = "10 Downing Street\n1.5 litres of milk\n-5 degrees\n#1 fan\n2027. plan\n[urgent] tax\n"
  with_tool(() => {
    expect line_names(run_command("", input: list).stdout) == [
      "10 Downing Street", "1.5 Litres of Milk", "-5 Degrees", "#1 Fan", "2027. Plan",
      "[urgent] Tax",
    ]
  })
}

test "names that only differ in capitals are told apart, and keep their capitals" with scenarios {
  with_tool(() => {
    expect run_command("bank BANK Bank 'OPEN AIR' -o capitals.svg") == CommandResult {}
    expect line_names(scenarios.read_file("capitals.svg") else panic("it was saved"))
      == ["Bank", "BANK Again", "Bank 3", "OPEN AIR Again"]
  })
}

test "an errand that fits keeps its last word" with scenarios {
  list = "turn heating on\nturn heating off\nbuy vitamin A\nwrite to the council about the bins\n"
  directions = """
    Doormat to Open Air, with three changes
    From Doormat, take the Turn Heating On line.
      26 minutes, through Turn Heating On Someday.
    At Dither Cross, change to the Buy Vitamin A line.
      24 minutes, non-stop.
    At Kettle Circus, change to the Turn Heating Off line.
      29 minutes, through Turn Heating Off By Friday.
    At Biscuit Green, change to the Write to Council line.
      21 minutes, non-stop.
    Alight at Open Air. Allow 100 minutes, on six legs.
    """
  expect_directions("", directions, input: list)
}

const five = "go to the post office\ncall the dentist\nbank\nbuy milk\ndry cleaning\n"

test "--curl 10 draws more bends than --curl 7" with scenarios {
  with_tool(() => {
    expect run_command("--curl 10 -o curly.svg", input: five) == CommandResult {}
    curly = scenarios.read_file("curly.svg") else panic("it was saved")
    expect bends(curly) > bends(run_command("--curl 7", input: five).stdout)
  })
}

// Counts the different curves in a map's twigs, by their control points.
fn bends(svg: Str) -> Int {
  drawn_lines(svg).sum(line => {
    Set.of(line.split('Q').list()[1..].map(curve => curve.words().list()[..2].join(" "))).size
  })
}

test "--directions prints the scenic journey, and what each leg passes" with scenarios {
  directions = """
    Doormat to Open Air, with three changes
    From Doormat, take the Post Office line.
      16 minutes, non-stop.
    At Dither Cross, change to the Call Dentist line.
      28 minutes, through Slipper Corner, Call Dentist By Friday.
    At Kettle Circus, change to the Bank line.
      11 minutes, non-stop.
    At Biscuit Green, change to the Buy Milk line.
      38 minutes, through Dawdle Junction, Teapot End.
    Alight at Open Air. Allow 93 minutes, on six legs.
    """
  expect_directions("", directions, input: five)
}

test "--directions with -o saves the map too, and prints nothing if it can't" with scenarios {
  with_tool(() => {
    expect run_command("bank --directions -o map.svg") == run_command("bank --directions")
    expect scenarios.read_file("map.svg") == run_command("bank").stdout
    unsaved = run_command("bank --directions -o nowhere/map.svg")
    expect unsaved.exit_code == 1 and unsaved.stdout == ""
  })
}

test "the best journey has the fewest changes" with scenarios {
  directions = """
    Open Air to Bank, with one change
    From Open Air, take the Buy Milk line.
      38 minutes, through Teapot End, Dawdle Junction.
    At Biscuit Green, change to the Bank line.
      13 minutes, non-stop.
    Alight at Bank. Allow 51 minutes, on six legs.
    """
  expect_directions("--from 'open  air' --to BANK", directions, input: five)
}

test "with --hurry it has the fewest minutes, and may change at an unnamed ring" with scenarios {
  asked = "--from 'Open Air' --to Bank --hurry"
  directions = """
    Open Air to Bank, with two changes
    From Open Air, take the Buy Milk line.
      28 minutes, non-stop.
    At Teapot End, change to the Call Dentist line.
      7 minutes, through Dawdle Junction.
    At ring 2, change to the Bank line.
      15 minutes, non-stop.
    Alight at Bank. Allow 50 minutes, on six legs.
    """
  svg = saved_with_directions(asked, directions, input: five)
  expect svg.cut_text("id=\"directions\"").0.count("class=\"change\"") == 2
  expect directions.lines().all(row => svg.contains(">{row.trim()}<"))
}

test "an avoided line is closed, but its interchanges aren't" with scenarios {
  asked = "--from 'Kettle Circus' --avoid 'call dentist' --avoid 'Dry Cleaning'"
  directions = """
    Kettle Circus to Open Air, with one change
    From Kettle Circus, take the Bank line.
      11 minutes, non-stop.
    At Biscuit Green, change to the Buy Milk line.
      38 minutes, through Dawdle Junction, Teapot End.
    Alight at Open Air. Allow 49 minutes, on six legs.
    """
  expect saved_with_directions(asked, directions, input: five).count(">Closed to beetles.<") == 2
}

test "a journey may run from one stop to another" with scenarios {
  directions = """
    Bank to Dry Cleaning, with three changes
    From Bank, take the Bank line.
      18 minutes, non-stop.
    At Kettle Circus, change to the Call Dentist line.
      19 minutes, through Call Dentist By Friday.
    At Sofa Park, change to the Post Office line.
      22 minutes, non-stop.
    At Drizzle Green, change to the Dry Cleaning line.
      8 minutes, non-stop.
    Alight at Dry Cleaning. Allow 67 minutes, on six legs.
    """
  expect_directions("--from Bank --to 'Dry Cleaning'", directions, input: five)
}

test "asking for the usual end gets the best journey, and not the scenic one" with scenarios {
  directions = """
    Doormat to Open Air, with two changes
    From Doormat, take the Post Office line.
      23 minutes, non-stop.
    At Sofa Park, change to the Call Dentist line.
      31 minutes, through Call Dentist By Friday, Kettle Circus.
    At Dawdle Junction, change to the Buy Milk line.
      31 minutes, through Teapot End.
    Alight at Open Air. Allow 85 minutes, on six legs.
    """
  expect_directions("--to 'Open Air'", directions, input: five)
}

test "any one of a journey's options asks for the best journey" with scenarios {
  option = each("--from doormat", "--hurry", "--avoid 'dry cleaning'")
  with_tool(() => {
    expect run_command("{option} --directions", input: five).stdout
      .starts_with("Doormat to Open Air")
    expect run_command("{option} --directions", input: five)
      != run_command("--directions", input: five)
  })
}

test "a refusal says why, prints nothing and leaves the -o file alone" with scenarios {
  (asked, exit_code, reason) = each(
    ("--avoid 'Call Dentist'", 1, "no journey"),
    ("--avoid 'call the dentist'", 1, "no journey"),
    ("--avoid 'Post Office'", 1, "no journey"),
    ("--to Narnia --directions", 2, "Narnia"),
    ("--from ' nar\"ni\u{200d}a  \\'", 2, " nar\"ni\u{200d}a  \\"),
    ("--avoid 'Call Dentist' --avoid 'Bank line'", 2, "Bank line"),
    ("--from 'open air' --avoid 'Buy Milk'", 2, "same place"),
    ("--done Narnia", 2, "Narnia"),
    ("--done Bank --done ' bank  TOMORROW'", 2, " bank  TOMORROW"),
    ("--done 'Dry Cleaning' --to 'Dry Cleaning Tomorrow' --directions", 2, "Dry Cleaning Tomorrow"),
    ("--done 'Dry Cleaning' --avoid 'dry cleaning'", 2, "dry cleaning"),
    ("--done 'Post Office' --avoid 'Call Dentist'", 1, "no journey"),
  )
  with_tool(() => {
    refusal = run_command(asked, input: five)
    expect refusal.exit_code == exit_code
      and refusal.stdout == ""
      and refusal.stderr.contains(reason)
    scenarios.write_file("map.svg", "yesterday")
    expect run_command("{asked} -o map.svg", input: five) == refusal
    expect scenarios.read_file("map.svg") == "yesterday"
  })
}

test "the scenic journey is planned on the heap that's left" with scenarios {
  directions = """
    Doormat to Open Air, with one change
    From Doormat, take the Bank line.
      15 minutes, through Bank After Lunch.
    At Dither Cross, change to the Vet line.
      20 minutes, non-stop.
    Alight at Open Air. Allow 35 minutes, on six legs.
    """
  expect_directions("--done 'Bank Again'", directions, input: "bank\nvet\nbank\n")
}

test "the scenic journey stays if it doesn't need the last weed" with scenarios {
  with_tool(() => {
    expect run_command("--done 'Dry Cleaning' --directions", input: five)
      == run_command("--directions", input: five)
  })
}

test "a journey's options apply to the map that's left" with scenarios {
  done = "--done 'dry cleaning' --done 'buy milk' --done 'Dry Cleaning'"
  directions = """
    Doormat to Bank, with two changes
    From Doormat, take the Post Office line.
      23 minutes, non-stop.
    At ring 1, change to the Call Dentist line.
      19 minutes, non-stop.
    At Kettle Circus, change to the Bank line.
      18 minutes, non-stop.
    Alight at Bank. Allow 60 minutes, on six legs.
    """
  expect_directions("{done} --to Bank --hurry", directions, input: five)
}

// Each line's color and twigs, as they're drawn.
fn drawn_lines(svg: Str) -> List<Text> {
  svg.lines().filter(row => row.contains("class=\"line\"")).map(row => "{row}")
}

test "a finished errand leaves nothing behind, and the others stay as they were" with scenarios {
  with_tool(() => {
    expect run_command("--done ' BUY  milk' -o milk.svg", input: five) == CommandResult {}
    svg = scenarios.read_file("milk.svg") else panic("it was saved")
    before = drawn_lines(run_command("", input: five).stdout)
    expect drawn_lines(svg) == before[..3] + before[4..]
    expect svg.count("class='interchange'") == 9
    expect not svg.contains("Milk") and not svg.contains(palette.line_color(3))
    expect line_names(svg) == ["Post Office", "Call Dentist", "Bank", "Dry Cleaning"]

    key = svg.cut_text("id=\"notices\"").1?.cut_text("id=\"directions\"").0 else ""
    expect before[4].contains("#9063ad") and key.contains("#9063ad")
  })
}

test "finishing the last errands is the same as leaving them off" with scenarios {
  kept = each(1..5)
  options = each("", "--wind 10 --seed 3", "--hurry")
  list = ["bank", "vet", "BANK", "gym", "bank"]
  done = ["Bank", "Vet", "BANK Again", "Gym", "Bank 3"][kept..].map(name => "--done '{name}'")
  with_tool(() => {
    shorter = run_command(options, input: list[..kept].join("\n"))
    expect shorter.exit_code == 0
    expect run_command("{options} {done.join(" ")}", input: list.join("\n")) == shorter
  })
}

test "the order of --done doesn't matter, and nor does naming a line twice" with scenarios {
  with_tool(() => {
    once = run_command("--done 'Post Office' --done Bank", input: five)
    expect line_names(once.stdout) == ["Call Dentist", "Buy Milk", "Dry Cleaning"]
    expect run_command("--done bank --done postoffice --done BANK", input: five) == once
    expect line_names(run_command("bank vet --done bank --done bank").stdout) == ["Vet"]
  })
}

test "a line keeps its name when the one that it's named after is done" with scenarios {
  with_tool(() => {
    expect line_names(run_command("bank bank bank --done bank").stdout) == ["Bank Again", "Bank 3"]
    expect run_command("bank bank --done bank --to bank").exit_code == 2
  })
}

test "finishing \"check\" leaves \"check in\" to do" with scenarios {
  directions = """
    Doormat to Open Air, with one change
    From Doormat, take the Gym line.
      18 minutes, non-stop.
    At Dither Cross, change to the Check In line.
      26 minutes, non-stop.
    Alight at Open Air. Allow 44 minutes, on six legs.
    """
  expect_directions("gym 'check in' check --done check", directions)
}

test "an errand can be finished by its own words, but a line's name comes first" with scenarios {
  done = "--done bank --done 'Call the  DENTIST' --done 'go to the bank'"
  list = "gym\nvet\ngo to the bank\nbank\n- [ ] call the dentist\n"
  directions = """
    Doormat to Open Air, with two changes
    From Doormat, take the Gym line.
      19 minutes, non-stop.
    At Dither Cross, change to the Vet line.
      29 minutes, through Vet Perhaps, Vet By Friday.
    At Kettle Circus, change to the Bank Again line.
      44 minutes, through Bank Again (Closed).
    Alight at Open Air. Allow 92 minutes, on six legs.
    """
  expect_directions("{done}", directions, input: list)
}

// Errands whose words are often another's words, or another's name.
const namesakes: List<Text> = [
  "bank", "go to the bank", "Go to the BANK", "bank again", "doormat", "call the vet", "call vet",
]

type Namesake = Int where 0 <= it < namesakes.size
type Namesakes = List<Namesake> where 1 <= it.size <= 5

// Returns the name of the line that's meant. Each line is given as its name and its errand.
fn line_meant(typed: Str, lines: [(Text, Text)]) -> Text? {
  wanted = typed.lower_ascii()
  by_name = lines.first_where(line => line.0.lower_ascii() == wanted)
  by_words = lines.first_where(line => line.1.lower_ascii() == wanted)
  (try (by_name else by_words)).0
}

test "words mean the line of that name, or else the first errand with them" (
  chosen: Namesakes,
  finished: Namesake,
) with scenarios {
  list: List<Text> = ["gym"] + chosen.map(number => namesakes[number])
  input = list.map(errand => "- [ ] {errand}\n").join("")
  with_tool(() => {
    key = line_names(run_command("", input: input).stdout)
    lines = List.filled_by(list.size, number => (key[number], list[number]))
    done = run_command("--done '{namesakes[finished]}'", input: input)
    gone = line_meant(namesakes[finished], lines) else {
      expect done.exit_code == 2 and done.stderr.contains("no line")
      return
    }

    expect line_names(done.stdout) == key.filter(name => name != gone)

    // This journey is never closed, so there's always a map to compare.
    asked = "--done '{gone}' --to Gym"
    for typed in namesakes {
      closed = run_command("{asked} --avoid '{typed}'", input: input)
      if line_meant(typed, lines.filter(line => line.0 != gone)) is some(name) {
        expect closed.exit_code == 0
        expect closed == run_command("{asked} --avoid '{name}'", input: input)
      } else {
        expect closed.exit_code == 2 and closed.stderr.contains("no line")
      }
    }
  })
}

test "a ticked line is still skipped, so it can't be named" with scenarios {
  list = "[x] gym\nbank\nvet\n"
  with_tool(() => {
    expect run_command("--done bank", input: list) == run_command("bank vet --done bank")
    expect run_command("--done gym", input: list) == CommandResult {
      exit_code: 2,
      stderr: "doormat: there's no line called \"gym\" on this map\n",
    }
  })
}

test "when every errand is done, the door is clear" with scenarios {
  with_tool(() => {
    scenarios.write_file("map.svg", "yesterday")
    for out in ["", "-o map.svg"] {
      expect run_command("--done Vet --done Bank {out}", input: "bank\nvet\n") == CommandResult {
        exit_code: 2,
        stderr: "doormat: every errand is done, so the door is clear\n",
      }
    }

    expect scenarios.read_file("map.svg") == "yesterday"
  })
}

test "an errand that looks like an option goes after --, and a long word is cut" with scenarios {
  directions = """
    Doormat to Open Air, with no changes
    From Doormat, take the -supercalifragilist… line.
      28 minutes, through -supercalifragilist… Eventually.
    Alight at Open Air. Allow 28 minutes, on six legs.
    """
  expect_directions("-- -supercalifragilisticexpialidocious", directions)
}

test "the dials and the seed work together" with scenarios {
  dials = "--wind 9 --forking 8 --curl 8 --seed -7"
  directions = """
    Doormat to Open Air, with three changes
    From Doormat, take the Post Office line.
      36 minutes, through Post Office Someday.
    At Dither Cross, change to the Gym line.
      11 minutes, non-stop.
    At Kettle Circus, change to the Vet line.
      22 minutes, through Dawdle Junction.
    At Biscuit Green, change to the Tax Return line.
      47 minutes, through Blanket Cross.
    Alight at Open Air. Allow 116 minutes, on six legs.
    """
  expect_directions(dials, directions, input: "post office\nvet\ngym\ntax return\n")
}

test "what's left may take more than three changes to climb" with scenarios {
  directions = """
    Doormat to Open Air, with 4 changes
    From Doormat, take the Council line.
      18 minutes, through Council Parkway.
    At Dither Cross, change to the Insurance line.
      28 minutes, through Insurance Later On, Insurance In Spring.
    At Kettle Circus, change to the Bread line.
      24 minutes, through Linger Junction, Cushion Park.
    At Biscuit Green, change to the School line.
      11 minutes, through School Presently.
    At Slipper Corner, change to the Passport line.
      32 minutes, through Passport If Dry.
    Alight at Open Air. Allow 113 minutes, on six legs.
    """
  expect_directions("milk council insurance school tax bread passport --done milk", directions)
}

test "--avoid closes the line that it names, when an earlier errand is done" with scenarios {
  directions = """
    Bank to Chemist, with two changes
    From Bank, take the Bank line.
      26 minutes, through Bank Someday, Dither Cross, Blanket Cross, Bank In Theory.
    At Slipper Corner, change to the Gym line.
      14 minutes, through Potter Circus.
    At Biscuit Green, change to the Chemist line.
      12 minutes, non-stop.
    Alight at Chemist. Allow 52 minutes, on six legs.
    """
  expect_directions(
    "--done vet --avoid haircut --from Bank --to Chemist",
    directions,
    input: "bank\nvet\ngym\nlibrary\nhaircut\nchemist\n",
  )
}

test "each refusal has its exit code, and its own words" with scenarios {
  (asked, exit_code, reason) = each(
    ("--done getahaircut", 2, "there's no line called \"getahaircut\" on this map"),
    ("bank vet --from 'open air'", 2, "the journey starts and ends at the same place"),
    ("bank --directions -o nowhere/map.svg", 1, "\"nowhere/map.svg\": no such file or folder"),
  )
  with_tool(() => {
    expect run_command(asked, input: "gym\nget a hair cut\nget a haircut\n")
      == CommandResult { exit_code, stderr: "doormat: {reason}\n" }
  })
}
