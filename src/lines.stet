// What each errand's line is known by. It all comes from the whole list, and not from the heap.

import fnv
import ./errands { Errand, ErrandNumber }
import ./names
import ./palette

const notices: List<Text> = [
  "A good service is being thought about.",
  "Minor delays, while the kettle boils.",
  "Running normally, but not today.",
  "Part suspended. The other part is resting.",
  "Held at a signal, and quite comfortable.",
  "A replacement nap is in operation.",
  "Delayed by an earlier intention.",
  "Planned engineering works are being planned.",
  "Services will resume after this chapter.",
  "Waiting for a member of staff to find a sock.",
  "Diverted via the biscuit tin.",
  "Leaves on the line. Also, the line is leaves.",
  "It will all still be here tomorrow.",
  "Reduced service, owing to a patch of sun.",
  "Please mind the gap between meaning and doing.",
  "Nobody is cross about this line.",
  "Your ticket remains valid indefinitely.",
]

// `words` are the errand's own.
pub data Line { errand: ErrandNumber, words: Text, name: Text, notice: Text }

pub fn Line.color(self) -> Text { palette.line_color(@errand) }

pub fn of(errands: [Errand]) -> List<Line> {
  claim result.size == errands.size
  claim every number, line in result {
    Int(line.errand) == number and line.words == errands[number].words
  }

  claim every later in 0..result.size {
    every earlier in 0..later {
      names.look(result[earlier].name) != names.look(result[later].name)
    }
  }

  line_names = names.lines(errands.map(errand => errand.place))
  chosen = chosen_notices(line_names)
  List.filled_by(errands.size, number => Line {
    errand: ErrandNumber(number),
    words: errands[number].words,
    name: line_names[number],
    notice: chosen[number],
  })
}

pub fn unfinished(errands: [Errand], done: Set<ErrandNumber>) -> List<Line> {
  claim result == of(errands).filter(line => not done.has(line.errand))
  claim every line in result { Int(line.errand) < errands.size }
  claim if done.is_empty() {
    result.size == errands.size and every index, line in result { Int(line.errand) == index }
  }

  claim every later in 0..result.size {
    every earlier in 0..later {
      names.look(result[earlier].name) != names.look(result[later].name)
    }
  }

  of(errands).filter(line => not done.has(line.errand))
}

// A line's name chooses its notice, but none is repeated until all have been used.
fn chosen_notices(line_names: [Text]) -> List<Text> {
  var unused = List<Text>(), chosen = List<Text>()
  for name in line_names {
    if unused.is_empty() { unused = notices }
    chosen.push(unused.remove(Int(fnv.hash_32(name)) % unused.size))
  }

  chosen
}

expect Set.of(chosen_notices(List.filled(notices.size, "Bank"))).size == notices.size
