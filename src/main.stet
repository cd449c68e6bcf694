import cli
import io
import system
import ./board { Board }
import ./directions { Directions }
import ./drawing
import ./enquiry { Enquiry, Plan }
import ./errands { Errand }
import ./growth { Dial, Rules }
import ./lookup
import ./network { Network }
import ./refusal { Refusal }
import ./signing

const usual = Rules {}

// Draws your errands as an SVG transit map of tumbleweeds, piled against the front door.
// With no ERRAND, it reads one from each line of standard input.
data Options {
  errands: List<Text>,
  out: cli.File?,                 // save the map here, instead of printing it
  wind: Dial = usual.wind,        // 0 to 10: a steeper heap, with more stray twigs
  forking: Dial = usual.forking,  // 0 to 10: more twigs on each weed
  curl: Dial = usual.curl,        // 0 to 10: how far each twig curls inward
  seed: Int = usual.seed,         // grow different weeds from the same words
  done: List<Text>,               // let this line's or errand's weed blow away, and keep the rest
  from: Text?,                    // plan the best journey from here (default: Doormat)
  to: Text?,                      // plan the best journey to here (default: Open Air)
  avoid: List<Text>,              // plan the best journey that doesn't ride this line
  hurry: Bool,                    // plan the quickest journey, however many changes it has
  directions: Bool,               // print the beetle's directions instead of the map
}

Options is cli.Cli {
  errands as "ERRAND",
  out as "-o --out",
  done as "--done LINE",
  from as "--from STATION",
  to as "--to STATION",
  avoid as "--avoid LINE"
}

fn main() -> u8 {
  options = cli.read<Options>("doormat") catch e { return cli.report(e) }
  run(options) catch refusal {
    io.print_error("doormat: {refusal.message()}")  // `io.report` would escape what was typed.
    return refusal.exit_code()
  }

  0
}

fn run(options: Options) {
  Options { wind, forking, curl, seed, from, to, avoid, hurry, .. } = options
  list = given_errands(options.errands)
  done = lookup.finished(options.done, list)
  map = network.build(list, Rules { wind, forking, curl, seed }, done)
  signs = signing.sign(map)
  plan = Enquiry { from, to, avoid, hurry }.answer(map, signs)
  write_out(options, map, signs, plan) catch e { fail Refusal.unwritable(e) }
}

// Standard input is only read if there are no arguments, even if those have nothing left to do.
fn given_errands(arguments: [Text]) -> List<Errand> {
  text = if arguments.is_empty() {
    read_input() catch e { fail Refusal.unreadable(e) }
  } else {
    system.raw_name_bytes(arguments.join("\n")).into_text() else fail Refusal.argument_not_utf8
  }

  list = errands.read_list(text)
  if list.is_empty() { fail Refusal.no_errands }
  list
}

// Each piece is checked as it comes, so that what isn't text is refused without reading it all.
// A piece may end partway through a character.
fn read_input() -> Text {
  var input = io.stdin(), text = "", pending = List<u8>()
  while input.next() is some(piece) {
    pending.append(piece)
    whole = pending.trim_partial_char().utf8() else fail io.error("-", :not_utf8)
    text.add(whole)
    pending.remove_range(0, whole.size)
  }

  if not pending.is_empty() { fail io.error("-", :not_utf8) }
  text
}

// The map goes first, so that no directions are printed if it can't be saved.
fn write_out(options: Options, map: Network, signs: Board, plan: Plan) {
  if options.out is not none or not options.directions {
    svg = drawing.poster(map, signs, plan)
    io.save_or_print(options.out?.path(), add => add(svg))
  }

  if options.directions {
    io.write_stdout(Directions(plan.way, map.lines, signs).printed())
  }
}
