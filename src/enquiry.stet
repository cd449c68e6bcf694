// The errands that someone has finished and the journey that they ask for, by the names they typed.

import ./best_journey
import ./board { Board }
import ./costs { Request }
import ./errands { Errand, ErrandNumber }
import ./grid { Point }
import ./journey { Journey }
import ./lines { Line }
import ./names
import ./network { Network }

pub data Enquiry { from: Text?, to: Text?, avoid: List<Text>, hurry: Bool }

pub data Plan { way: Journey, avoided: Set<Size> }

pub type Refusal = unknown_station(Text) | unknown_line(Text) | all_done | same_place | no_journey

pub fn Refusal.message(self) -> Text {
  match self {
    :unknown_station(typed) => "there's no station called \"{typed}\" on this map"
    :unknown_line(typed) => "there's no line called \"{typed}\" on this map"
    :all_done => "every errand is done, so the door is clear"
    :same_place => "the journey starts and ends at the same place"
    :no_journey => "there's no journey that keeps off the avoided lines"
  }
}

// Returns the errands that these name.
pub fn finished(typed_names: [Text], list: [Errand]) -> Set<ErrandNumber> {
  known = lines.of(list)
  done = Set.of(typed_names.map(typed => line_called(typed, known).errand))
  if done.size == list.size { fail Refusal.all_done }
  done
}

pub fn Enquiry.answer(self, map: Network, signs: Board) -> Plan {
  if @from is none and @to is none and @avoid.is_empty() and not @hurry {
    return Plan { way: map.scenic, avoided: Set() }
  }

  request = Request {
    from: station_called(@from else names.doormat, signs),
    to: station_called(@to else names.open_air, signs),
    avoided: Set.of(@avoid.map(typed => map.position_of(line_called(typed, map.lines).errand))),
    in_hurry: @hurry,
    named: Set.of(signs.stations.map(station => station.at)),
  }

  if request.from == request.to { fail Refusal.same_place }
  way = best_journey.find(request, map.heap.weeds, map.interchanges) else fail Refusal.no_journey
  Plan { way, avoided: request.avoided }
}

fn station_called(typed: Str, signs: Board) -> Point {
  index = meant(typed, signs.stations.map(station => station.name))
    else fail Refusal.unknown_station(typed)
  signs.stations[index].at
}

// A line answers to its errand's words too, but any line's name comes first.
fn line_called(typed: Str, known: [Line]) -> Line {
  index = meant(typed, known.map(line => line.name))
    else meant(typed, known.map(line => line.words))
    else fail Refusal.unknown_line(typed)
  known[index]
}

// Spaces only count where two names differ by nothing else, as "Hair Cut" and "Haircut" do. Of
// several that read the same, it's the first.
fn meant(typed: Str, known: [Text]) -> Size? {
  wanted = names.look(errands.visible_words(typed).join(" "))
  looks = known.map(name => names.look(name))
  if looks.find(wanted) is some(index) { return index }

  letters = wanted.replace(" ", "")
  alike = looks.filter(look => look.replace(" ", "") == letters)
  if Set.of(alike).size == 1 { looks.find(alike[0]) } else { none }
}
