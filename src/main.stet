import cli
import io
import system
import ./directions { Directions }
import ./drawing
import ./enquiry { Enquiry }
import ./errands
import ./growth { Dial, Rules }
import ./lookup
import ./network
import ./refusal { Refusal }
import ./signing

const usual = Rules {}

// Draws your errands as an SVG transit map of tumbleweeds, piled against the front door.
// With no ERRAND, it reads one from each line of standard input.
data Options {
  errands: List<Text>,
  out: cli.File?,                 // save the map here, instead of printing it
  wind: Dial = usual.wind,        // 0 to 10: a steeper heap, with more stray twigs
  forking: Dial = usual.forking,  // 0 to 10: more twigs on each weed
  curl: Dial = usual.curl,        // 0 to 10: how far each twig curls inward
  seed: Int = usual.seed,         // grow different weeds from the same words
  done: List<Text>,               // let this line's or errand's weed blow away, and keep the rest
  from: Text?,                    // plan the best journey from here (default: Doormat)
  to: Text?,                      // plan the best journey to here (default: Open Air)
  avoid: List<Text>,              // plan the best journey that doesn't ride this line
  hurry: Bool,                    // plan the quickest journey, however many changes it has
  directions: Bool,               // print the beetle's directions instead of the map
}

Options is cli.Cli {
  errands as "ERRAND",
  out as "-o --out",
  done as "--done LINE",
  from as "--from STATION",
  to as "--to STATION",
  avoid as "--avoid LINE"
}

fn read_lines() -> List<Text> {
  var lines = List<Text>()
  io.each_stdin_line(line => lines.push(line.utf8() else fail io.error("-", :not_utf8)))
  lines
}

fn refuse(refusal: Refusal) -> u8 {
  io.print_error("doormat: {refusal.message()}")  // `io.report` would escape what was typed.
  if refusal is :no_journey { 1 } else { 2 }
}

fn main() -> u8 {
  options = cli.read<Options>("doormat") catch e { return cli.report(e) }
  var texts = List<Text>()
  for argument in options.errands {
    typed = system.raw_name_bytes(argument).into_text()
    texts.push(typed else return io.report(2, "doormat: an errand isn't UTF-8 text"))
  }

  if texts.is_empty() {
    texts = read_lines() catch e { return io.report(2, "doormat: {e}") }
  }

  list = texts.flat_map(text => errands.read_list(text))
  if list.is_empty() {
    return io.report(2, "doormat: no errands were given, so the door is clear")
  }

  Options { wind, forking, curl, seed, from, to, avoid, hurry, .. } = options
  done = lookup.finished(options.done, list) catch refusal { return refuse(refusal) }
  map = network.build(list, Rules { wind, forking, curl, seed }, done)
  signs = signing.sign(map)
  plan = Enquiry { from, to, avoid, hurry }.answer(map, signs) catch refusal {
    return refuse(refusal)
  }

  // The map goes first, so that no directions are printed if it can't be saved.
  {
    if options.out is not none or not options.directions {
      svg = drawing.poster(map, signs, plan)
      io.save_or_print(options.out?.path(), add => add(svg))
    }

    if options.directions {
      io.write_stdout(Directions(plan.way, map.lines, signs).printed())
    }
  } catch e {
    return io.report(1, "doormat: {e}")
  }

  0
}
