// What the tests of the whole command share.

import server/scenarios { CommandResult, run_command }
import ../main { with_tool }

pub const five = "go to the post office\ncall the dentist\nbank\nbuy milk\ndry cleaning\n"

// Expects `--directions` to print just these, with a line feed after the last.
pub fn expect_directions(arguments: Str, directions: Str, input: Str = "") {
  with_tool(() => expect_printed(arguments, directions, input))
}

// The same with `-o`. Returns the map that was saved.
pub fn saved_with_directions(arguments: Str, directions: Str, input: Str) -> Text {
  var svg = ""
  with_tool(() => {
    expect_printed("-o map.svg {arguments}", directions, input)
    svg = scenarios.read_file("map.svg") else panic("it was saved")
  })

  svg
}

fn expect_printed(arguments: Str, directions: Str, input: Str) {
  expect run_command("--directions {arguments}", input: input)
    == CommandResult { stdout: "{directions}\n" }
}

// The names in a map's key, in order.
pub fn line_names(svg: Str) -> List<Text> {
  key = svg.cut_text("id=\"notices\"").1 else panic("a map has a key")
  key.split_text("</text>")
    .filter_map(row => row.cut_last('>').1?.strip_suffix(" line").map(name => "{name}"))
}

// Each line's color and twigs, as they're drawn.
pub fn drawn_lines(svg: Str) -> List<Text> {
  svg.lines().filter(row => row.contains("class=\"line\"")).map(row => "{row}")
}
