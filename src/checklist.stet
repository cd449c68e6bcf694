// The marks of a to-do list: headings, bullets, numbers and checkboxes.

// These need a space after them, since "-5 degrees" is an errand.
const spaced_bullets: List<Text> = ["-", "*", "+", "·", "–", "—"]

// These don't need one.
const bullets: List<Text> = ["•", "◦", "▪", "●", "○", "■", "‣", "⁃"]
const empty_boxes: List<Text> = ["[ ]", "[]", "☐"]
const ticked_boxes: List<Text> = ["[x]", "[X]", "☑", "☒", "✓", "✔", "✅"]

// Returns what follows a line's marks, which may be nothing, or none for a heading or a job that's
// done. The line has no indent, and its words are one space apart.
pub fn still_to_do(line: Str) -> Str? {
  (first, others) = line.cut(' ')
  if is_heading_mark(first) { return none }
  item = if spaced_bullets.has(first) or is_list_number(first) {
    others else ""
  } else {
    after_any(line, bullets) else line
  }

  if after_any(item, ticked_boxes) is not none { return none }
  after_any(item, empty_boxes) else item
}

fn is_heading_mark(word: Str) -> Bool { not word.is_empty() and word.chars.all(c => c == '#') }

fn is_list_number(word: Str) -> Bool {
  digits = word.strip_suffix(".") else word.strip_suffix(")") else return false
  1 <= digits.size <= 3 and digits.chars.all(c => c is '0'..='9')
}

// If the text starts with one of the marks, returns what follows the mark and any space. A selector
// that asks for its plain or its emoji form is part of the mark.
fn after_any(text: Str, marks: [Text]) -> Str? {
  mark = try marks.first_where(each_mark => text.starts_with(each_mark))
  text.trim_prefix(mark).trim_prefix("\u{fe0e}").trim_prefix("\u{fe0f}").trim_start()
}
