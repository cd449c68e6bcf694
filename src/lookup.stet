// Which station, line or errand someone means, by the name that they typed.

import ./board { Board }
import ./errands { Errand, ErrandNumber }
import ./grid { Point }
import ./lines { Line }
import ./names
import ./refusal { Refusal }
import ./tidying

// Returns the errands that `--done` names. At least one has to be left to draw.
pub fn finished(typed_names: [Text], list: [Errand]) -> Set<ErrandNumber> {
  known = lines.of(list)
  done = Set.of(typed_names.map(typed => line_called(typed, known).errand))
  if done.size == list.size { fail Refusal.all_done }
  done
}

pub fn station_called(typed: Str, signs: Board) -> Point {
  index = meant(typed, signs.stations.map(station => station.name))
    else fail Refusal.unknown_station(typed)
  signs.stations[index].at
}

// A line answers to its errand's words too, but any line's name comes first.
pub fn line_called(typed: Str, known: [Line]) -> Line {
  index = meant(typed, known.map(line => line.name))
    else meant(typed, known.map(line => line.words))
    else fail Refusal.unknown_line(typed)
  known[index]
}

// Spaces only count where two names differ by nothing else, as "Hair Cut" and "Haircut" do. Of
// several that read the same, it's the first.
fn meant(typed: Str, known: [Text]) -> Size? {
  wanted = names.look(tidying.visible_words(typed).join(" "))
  looks = known.map(name => names.look(name))
  if looks.find(wanted) is some(index) { return index }

  letters = wanted.replace(" ", "")
  alike = looks.filter(look => look.replace(" ", "") == letters)
  if Set.of(alike).size == 1 { looks.find(alike[0]) } else { none }
}
