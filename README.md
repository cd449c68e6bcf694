# All Lines from the Doormat

Tell this program what you meant to do today, and it draws why you'll be staying in. Each errand
grows into a tumbleweed, and the weeds pile up against your front door. The heap is drawn as an SVG
transit map, with directions for a beetle who wants to get from Doormat to Open Air.

## Drawing a map

Build the program with Stet, from this folder.

    stet release -o out/doormat

Then give it some errands. This saves the map in today.svg, which you can open in a browser, and
prints the beetle's directions.

    $ out/doormat "go to the post office" "call the dentist" bank "buy milk" "dry cleaning" \
        --directions -o today.svg
    Doormat to Open Air, with three changes
    From Doormat, take the Post Office line.
      16 minutes, non-stop.
    At Dither Cross, change to the Call Dentist line.
      28 minutes, through Slipper Corner, Call Dentist By Friday.
    At Kettle Circus, change to the Bank line.
      11 minutes, non-stop.
    At Biscuit Green, change to the Buy Milk line.
      38 minutes, through Dawdle Junction, Teapot End.
    Alight at Open Air. Allow 93 minutes, on six legs.

That's the scenic journey, which has three changes if you give it four errands or more. On the map,
it's edged in ink and yellow, and runs from a green disc with a triangle to a red one with a square.
Its changes are the numbered rings.

## Pasting a to-do list

With no errands on the command line, the program reads one from each line of standard input. You can
paste a list just as you keep it. This one draws Buy Milk, Post Office and Vet.

    out/doormat -o pasted.svg <<'END'
    # Today
    - [ ] buy milk
    - [x] ring Mum
    1. go to the post office
    • vet
    END

An argument may have several lines too, so `out/doormat "$(cat list)" gym` draws a whole list, and
then Gym. A line feed, a carriage return, U+2028 or U+2029 ends a line. These rules apply to each
line, after any indent.

- One bullet or one list number at the start is dropped. A list number is one to three of the digits
  0-9, then `.` or `)`, then a space or the end of the line.
- The bullets `•` `◦` `▪` `●` `○` `■` `‣` `⁃` need no space after them. The bullets `-` `*` `+` `·`
  `–` `—` need a space, or the end of the line.
- One checkbox may come next, or first, with or without a space after it. An empty one is `[ ]`,
  `[]` or `☐`, and is dropped.
- A ticked one is `[x]`, `[X]`, `☑`, `☒`, `✓`, `✔` or `✅`, in plain or emoji form. That job is done,
  so its line is skipped.
- A heading is skipped. It starts with one or more `#`, then a space or the end of the line.
- A line with nothing left is skipped. If no errand remains, the list is refused as an empty one is.
  Skipped arguments never make the program read standard input.

Anything else is part of the errand, as in `10 Downing Street`, `-5 degrees` and `#1 fan`. An
argument that would be taken for an option, such as `-milk` or a `-` and then a tab, goes after
`--`.

## Options

| Option | Default | What it does |
|-|-|-|
| `--wind 0..10` | 4 | Builds a steeper, more tangled heap, with more stray twigs |
| `--forking 0..10` | 3 | Puts more twigs on each weed |
| `--curl 0..10` | 5 | Curls the twigs further inward, and above 5 winds more and more of them into coils |
| `--seed N` | 0 | Grows different weeds from the same words |
| `-o FILE` | | Saves the map instead of printing it |
| `--directions` | | Prints the directions instead of the map, which `-o` still saves |
| `--done LINE` | | Lets a finished errand's weed blow away, and may be repeated |
| `--from STATION` | Doormat | Finds the best journey from this station |
| `--to STATION` | Open Air | Finds the best journey to this station |
| `--avoid LINE` | | Closes a line to beetles, and may be repeated |
| `--hurry` | | Finds the quickest journey, however many changes it has |

The program exits with 2 for a bad option, an empty list, input that can't be read as UTF-8, an
unknown station or line, a journey that ends where it starts, or a list whose errands are all done.
It exits with 1 if the avoided lines leave no journey, or if it can't write its output.

## Finishing an errand

    $ out/doormat "go to the post office" "call the dentist" bank "buy milk" "dry cleaning" \
        --done "buy milk" --directions -o afternoon.svg
    Doormat to Open Air, with two changes
    From Doormat, take the Post Office line.
      16 minutes, non-stop.
    At Dither Cross, change to the Call Dentist line.
      28 minutes, through Biscuit Green.
    At Kettle Circus, change to the Bank line.
      46 minutes, through Bank Later On.
    Alight at Open Air. Allow 90 minutes, on six legs.

Keep the list as it was this morning, and name each finished errand, in any order. If you ticked it
off instead, it wouldn't be on the map at all, and a different heap would blow together.

Give the line's name, as in `--done "call dentist"`, or the errand's whole words without their list
marks, as in `--done "call the dentist"`. Case, spacing and invisible characters don't matter. A
line's name comes first, so with "go to the bank" and then "bank" on the list, `--done bank`
finishes the first, whose line is Bank. If several errands have the words, it's the first of them.

That errand's weed blows away, and the others keep their shapes, colors, line names and service
notices. A weed only moves if it has lost its rest or its way to Doormat, or is in the way of
another that has to move, and it may turn over as it goes. If the first errand is done, the first
that's left goes to the door. The stations, Open Air and the journey are worked out afresh, so the
scenic journey may have fewer changes, or now and then more.

## Asking for the best journey

    $ out/doormat "go to the post office" "call the dentist" bank "buy milk" "dry cleaning" \
        --from "open air" --to bank --hurry --directions -o hurry.svg
    Open Air to Bank, with two changes
    From Open Air, take the Buy Milk line.
      28 minutes, non-stop.
    At Teapot End, change to the Call Dentist line.
      7 minutes, through Dawdle Junction.
    At ring 2, change to the Bank line.
      15 minutes, non-stop.
    Alight at Bank. Allow 50 minutes, on six legs.

Any of `--from`, `--to`, `--avoid` and `--hurry` asks for the best journey, in place of the scenic
one. The weeds and the stations stay as they are. Here, "ring 2" is the second change, at an
interchange with no name.

Name a station as the map does, and a line as the key does but without its final " line". Case,
spacing and invisible characters don't matter. Like `--done`, `--avoid` also takes an errand's
words, and then means the first with those words that isn't done. A finished line and its stops are
unknown. If a name looks like an option, join it to its own, as in `--to=-milk`.

A grid step takes a minute, and a change takes no time. The best journey has the fewest changes and
then the fewest minutes, or the other way round with `--hurry`. Among equals, it has the fewest
changes at unnamed interchanges, then the shortest first leg, then the shortest second, and so on.
The key shows an avoided line as closed, but its interchanges can still be used on other lines.

## Limits

- An errand that starts with `-o` is taken for that option, unless it comes after `--`. So
  `out/doormat gym "-order cake"` saves a map in a file called `rder cake`.
- A line's name has room for 20 characters. If its first word is longer than that, the word is cut
  short with "…".
- Stacked accents, as on `Ỗ`, may be clipped at the top of a name. Single accents fit.
- A hundred errands take half a second, and a thousand about 25 seconds. With `--curl 10`, each
  hundred takes about a second more. Finishing a few of a thousand adds a second or two, and
  finishing the first half adds about a minute.

## What is proved, and what is only tested

**These are proved** of the layout of every map that gets drawn.
- Each errand that isn't done has one weed, which is in one piece and keeps the shape that it grew
  in. Its twigs run level, upright or at 45 degrees.
- Two weeds have an interchange at a point of the grid exactly when both pass through it.
- Without `--done`, every weed rests on the ground, the roof or an earlier weed. The first leans on
  the door, and each of the others touches an earlier one. No twig goes into the ground or the
  house, and no two weeds meet between the grid's points.
- After `--done`, each line that's left keeps its name, its service notice and the number that
  chooses its color.
- No two stations have the same name, and nor do two lines.
- The boxes that hold station names never overlap, and each is beside its station or at the end of
  the thin line that ties it there.

**These are checked on every run.** The checks are proved, and the program stops if one fails.
- After `--done`, what's left keeps the heap's rules above, except that a weed may be joined to the
  door by way of later ones.
- Every journey follows its lines' twigs with no jump, and only changes at interchanges.
- A journey that you ask for rides no avoided line, and none is better. You're only told that
  there's no journey when there's none.

**The rest is only tested,** including these.
- Every list gets a map, and the program comes to an end.
- The list is read and its lines are named as described, and a name that you type finds its line or
  station.
- The SVG and the directions show the layout, with the right words and colors in the right places.
  No name covers a twig, a mark or the house, or can be taken for another station's.
- A weed never touches itself or bends sharply, and every line has its three stops.
- The scenic journey has three changes where the heap allows, and ends under the open sky.
- No weed moves without need, and a finished errand leaves nothing behind.

**The proofs take some words narrowly.** A weed rests if it's touched anywhere below the point that
the program takes for its center, so it may hang by its side. A twig has no width, and the chimney
is no part of the house. Names are compared in the program's own way, and it's only tested that this
ignores case and invisible characters. Look-alike letters from different scripts count as different.

## Working on it

`stet prove --thorough` proves the claims, and `stet test --thorough --scripts` runs the tests.
NOTES.md has the rules that must always hold, and the finer ones that this page leaves out.

Start at `run` in src/main.stet, which takes the program's steps in order. Each module's tests are
beside it, and src/commands/ has those of the whole command. The scripts in test/ check the built
program's maps from the SVG alone, with the help of program.py, svg.py and checks.py.

`heap.checked`, `audit.passes`, the spec functions and the tests' own models repeat some of the code
that they check. They're second opinions, so keep them apart from it.
