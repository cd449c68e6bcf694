// Reading a list, from the arguments or from standard input.

import shlex
import system
import server/scenarios { CommandResult, run_command }
import ../main { with_tool }
import ./helpers { drawn_lines, expect_directions, line_names }

test "errands come from the arguments or from standard input, a line for each" with scenarios {
  with_tool(() => {
    printed = run_command("bank dentist")
    expect printed.exit_code == 0 and printed.stderr == ""
    expect printed.stdout.count("class=\"line\"") == 2
    expect run_command("", input: "bank\n\ndentist\n") == printed
  })
}

test "a pasted to-do list draws the map of its errands" with scenarios {
  list = """
    # Today
    - [ ] buy milk
    - [x] ring Mum
    1. go to the post office
      2) call the dentist
    •vet
    -
    ☐ gym

    """
  errands = "'buy milk' 'go to the post office' 'call the dentist' vet gym"
  with_tool(() => {
    expect run_command("-o pasted.svg", input: list) == CommandResult {}
    expect run_command("{errands} -o plain.svg") == CommandResult {}
    pasted = scenarios.read_file("pasted.svg") else panic("it was saved")
    expect line_names(pasted) == ["Buy Milk", "Post Office", "Call Dentist", "Vet", "Gym"]
    expect scenarios.read_file("plain.svg") == pasted
    expect run_command(shlex.join(list.lines())).stdout == pasted
  })
}

test "a whole list may be one argument" with scenarios {
  list = "# Today\n- [ ] bank\n- [x] haircut\n- [ ] vet\r\n- [ ] buy milk\n"
  directions = """
    Doormat to Open Air, with three changes
    From Doormat, take the Bank line.
      15 minutes, through Bank After Lunch.
    At Dither Cross, change to the Vet line.
      14 minutes, non-stop.
    At Kettle Circus, change to the Gym line.
      8 minutes, through Gym Tomorrow.
    At Biscuit Green, change to the Buy Milk line.
      41 minutes, through Dawdle Junction.
    Alight at Open Air. Allow 78 minutes, on six legs.
    """
  expect_directions("'{list}' gym", directions)
}

test "a carriage return, U+2028 or U+2029 ends a line of standard input" with scenarios {
  directions = """
    Doormat to Open Air, with two changes
    From Doormat, take the Bank line.
      15 minutes, through Bank After Lunch.
    At Dither Cross, change to the Vet line.
      23 minutes, non-stop.
    At Kettle Circus, change to the Gym line.
      25 minutes, through Teapot End, Dawdle Junction.
    Alight at Open Air. Allow 63 minutes, on six legs.
    """
  expect_directions("", directions, input: "# Today\rbank\u{2028}vet\u{2029}gym\r")
}

test "a list with nothing left to do is refused as an empty one is" with scenarios {
  done = "## Saturday\n- [x] bank\n2. [X]vet\n☑\u{fe0f} gym\n✅ haircut\n* [ ]\n•\n"
  with_tool(() => {
    refusal = run_command("", input: "")
    expect refusal.exit_code == 2 and refusal.stdout == "" and refusal.stderr.contains("errands")
    expect run_command("", input: done) == refusal
    expect run_command("'[x] bank' 3.", input: "vet\n") == refusal
  })
}

test "what only looks like a list's mark is part of the errand" with scenarios {
  list = "10 Downing Street\n1.5 litres of milk\n-5 degrees\n#1 fan\n2027. plan\n[urgent] tax\n"
  with_tool(() => {
    expect line_names(run_command("", input: list).stdout) == [
      "10 Downing Street", "1.5 Litres of Milk", "-5 Degrees", "#1 Fan", "2027. Plan",
      "[urgent] Tax",
    ]
  })
}

test "an errand that isn't UTF-8 is refused, wherever it comes from" with scenarios {
  latin_1 = concat(["caf", [u8(0xe9)], "s"])
  with_tool(() => {
    expect run_command("", input: latin_1)
      == CommandResult { exit_code: 2, stderr: "doormat: \"-\": it isn't UTF-8 text\n" }
    expect run_command("bank {system.decode_file_name(latin_1)}")
      == CommandResult { exit_code: 2, stderr: "doormat: an errand isn't UTF-8 text\n" }
  })
}

test "a long input may be cut anywhere as it's read, but can't end inside a character"
    with scenarios {
  heading = "# {"x".repeat(each(0..3))}{"郵".repeat(50_000)}"
  with_tool(() => {
    expect run_command("", input: "\u{feff}{heading}\nbank") == run_command("bank")
    expect run_command("", input: concat(["bank\n", heading.bytes[..heading.size - 1]])).exit_code
      == 2
  })
}

// How a line of a list starts, and whether that leaves it still to do.
table Start | marks: Str | is_to_do: Bool {
  bare      | ""         | true
  numbered  | "  1. "    | true
  unticked  | "- [ ] "   | true
  ticked    | "- [x] "   | false
  heading   | "# "       | false
}

table Ending          | typed: Str {
  line_feed           | "\n"
  carriage_return     | "\r"
  both                | "\r\n"
  line_separator      | "\u{2028}"
  paragraph_separator | "\u{2029}"
  blank_lines         | "\n\r \u{2029}"
}

data Row { start: Start, ending: Ending, ends_argument: Bool }

type Rows = List<Row> where it.size <= 6

test "each line that's still to do is one weed, however it's given" (rows: Rows) with scenarios {
  var arguments: List<Text> = [""], wanted = List<Text>()
  for number, row in rows {
    arguments[arguments.size - 1].add("{row.start.marks}job {number}{row.ending.typed}")
    if row.ends_argument { arguments.push("") }
    if row.start.is_to_do { wanted.push("Job {number}") }
  }

  arguments[arguments.size - 1].add("gym")
  with_tool(() => {
    printed = run_command("", input: arguments.join(""))
    expect printed.exit_code == 0 and line_names(printed.stdout) == wanted + ["Gym"]
    expect drawn_lines(printed.stdout).size == wanted.size + 1
    expect run_command(shlex.join(arguments)) == printed
  })
}
