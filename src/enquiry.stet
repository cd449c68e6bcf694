// The journey that someone asks for. With none of its options, it's the scenic one.

import ./best_journey
import ./board { Board }
import ./costs { Request }
import ./journey { Journey }
import ./lookup { line_called, station_called }
import ./names
import ./network { Network }
import ./refusal { Refusal }

pub data Enquiry { from: Text?, to: Text?, avoid: List<Text>, hurry: Bool }

pub data Plan { way: Journey, avoided: Set<Size> }

pub fn Enquiry.answer(self, map: Network, signs: Board) -> Plan {
  if @from is none and @to is none and @avoid.is_empty() and not @hurry {
    return Plan { way: map.scenic, avoided: Set() }
  }

  request = Request {
    from: station_called(@from else names.doormat, signs),
    to: station_called(@to else names.open_air, signs),
    avoided: Set.of(@avoid.map(typed => map.position_of(line_called(typed, map.lines).errand))),
    in_hurry: @hurry,
    named: Set.of(signs.stations.map(station => station.at)),
  }

  if request.from == request.to { fail Refusal.same_place }
  way = best_journey.find(request, map.heap.weeds, map.interchanges) else fail Refusal.no_journey
  Plan { way, avoided: request.avoided }
}
