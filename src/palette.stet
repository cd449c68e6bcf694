import ./errands { ErrandNumber }

pub const paper = "#fbf8f0"
pub const ink = "#28324b"
pub const faint_ink = "#5f6578"
pub const highlight = "#ffe985"
pub const earth = "#efe8d8"

const first_colors: List<Text> = [
  "#dd5a4c", "#2f80b9", "#e5ac2f", "#3d9a6c", "#9063ad", "#ec8b45",
  "#3fb5b5", "#e58bb0", "#8fa83a", "#4a58a3", "#a06e4b", "#a83d6b",
]

// After the chosen colors, each line turns about a golden angle around the color wheel.
pub fn line_color(errand: ErrandNumber) -> Text {
  number = Int(errand)
  if number < first_colors.size { return first_colors[number] }
  "hsl({number * 137 % 360}, {42 + number % 2 * 14}%, {42 + number % 3 * 8}%)"
}

expect Set.of(List.filled_by(200, number => line_color(ErrandNumber(number)))).size == 200
