# All Lines from the Doormat

Tell it what you meant to do today, and it draws why you'll be staying in. Each errand grows into a
tumbleweed, the weeds pile up against your front door, and the heap is drawn as an SVG transit map,
with directions for a beetle.

    stet release -o out/doormat

    out/doormat "go to the post office" "call the dentist" bank "buy milk" "dry cleaning" -o today.svg
    printf 'post office\nvet\ngym\ntax return\n' | out/doormat --wind 9 --forking 8 > shaggy.svg

Open the file in a browser. Give it four errands or more, and the beetle gets its three changes.
With no errands on the command line, it reads one from each line of standard input.

| Option | Default | What it does |
|-|-|-|
| `--wind 0..10` | 4 | Builds a steeper, more tangled heap, with more stray twigs |
| `--forking 0..10` | 3 | Puts more twigs on each weed |
| `--curl 0..10` | 5 | Curls the twigs further inward, and above 5 winds more and more of them into coils |
| `--seed N` | 0 | Grows different weeds from the same words |
| `-o FILE` | | Saves the map instead of printing it |
| `--done LINE` | | Lets a finished errand's weed blow away, and may be repeated |
| `--from STATION` | Doormat | Plans the best journey from this station |
| `--to STATION` | Open Air | Plans the best journey to this station |
| `--avoid LINE` | | Closes a line to beetles, and may be repeated |
| `--hurry` | | Plans the quickest journey, however many changes it has |
| `--directions` | | Prints the directions instead of the map, which `-o` still saves |

It exits with 2 for a bad option, an empty list or input that can't be read as UTF-8, and with 1 if
it can't write the map. A hundred errands take half a second, and a thousand about 25 seconds.
With `--curl 10`, each hundred takes about a second more.

## Finishing an errand

    $ out/doormat "go to the post office" "call the dentist" bank "buy milk" "dry cleaning" \
        --done "buy milk" --directions -o afternoon.svg
    Doormat to Open Air, with two changes
    From Doormat, take the Post Office line.
      16 minutes, non-stop.
    At Dither Cross, change to the Call Dentist line.
      28 minutes, through Biscuit Green.
    At Kettle Circus, change to the Bank line.
      46 minutes, through Bank Later On.
    Alight at Open Air. Allow 90 minutes, on six legs.

Keep the list as it was this morning, and name each finished errand, in any order. Give its line's
name, as in `--done "call dentist"`, or its whole words without their list marks, as in
`--done "call the dentist"`. Case, spacing and invisible characters don't matter. A line's name
comes first, so with "go to the bank" and then "bank" on the list, `--done bank` finishes the first,
whose line is Bank. If several errands have the words, it's the first of them.

Its weed is gone, with its stops, its interchanges and its entry in the key. The other weeds keep
their shapes, colors, line names and service notices. One only moves if it has lost its rest or its
way to Doormat, or is in the way of another that has to move. If the first errand is done, the next
goes to the door. A weed that moves may turn over. No group of the weeds that moved, large or small,
could go back and still make a heap with the others as drawn. That holds for a list of any length.

The stations, Open Air and the journey are worked out afresh, so the scenic journey may have fewer
changes, or now and then more. The planner's options apply to the new map, where a finished line and
its stops are unknown. Finishing only the last errands draws the same map as leaving them off.

It exits with 2 for an unknown line, or if every errand is done, when the door is clear. A ticked
line isn't on the map at all, so ticking an errand off blows a different heap together. Finishing a
few of a thousand errands adds a second or two, and finishing the first half adds about a minute.

## Planning a journey

    $ out/doormat "go to the post office" "call the dentist" bank "buy milk" "dry cleaning" \
        --from "open air" --to bank --hurry --directions -o hurry.svg
    Open Air to Bank, with two changes
    From Open Air, take the Buy Milk line.
      28 minutes, non-stop.
    At Teapot End, change to the Call Dentist line.
      7 minutes, through Dawdle Junction.
    At ring 2, change to the Bank line.
      15 minutes, non-stop.
    Alight at Bank. Allow 50 minutes, on six legs.

Any of `--from`, `--to`, `--avoid` and `--hurry` asks for the best journey. With none of them, the
beetle takes the scenic one. Name a station as the map does, and a line as the key does but without
its final " line". Like `--done`, `--avoid` also takes an errand's words, and then means the first
with those words that isn't done. Case, spacing and invisible characters don't matter. Join a name
that looks like an option to its own, as in `--to=-milk`.

A grid step takes a minute, and a change takes no time. The best journey has the fewest changes and
then the fewest minutes, or the other way round with `--hurry`. Among equals, it has the fewest
changes at unnamed interchanges, then the shortest first leg, then the shortest second, and so on.
An avoided line's interchanges can still be used on other lines.

The weeds and the stations stay as they are. The journey is edged in ink and yellow, from a green
disc with a triangle to a red one with a square. Its changes are the numbered rings, so "ring 2" is
the second change, at an interchange with no name.

It exits with 2 for an unknown station or line, or a journey that ends where it starts, and with 1
if the avoided lines leave no journey. Then there's no map and no directions, and any `-o` file is
left alone.

## Pasting a to-do list

A line feed, a carriage return, U+2028 or U+2029 ends a line, in an argument as on standard input.
So `out/doormat "$(cat list)" gym` draws the whole list, and then Gym. Each line is its own errand,
and these rules apply to it after any indent.

- One bullet or one list number at the start is dropped. A list number is one to three of the digits
  0-9, then `.` or `)`, then a space or the end of the line.
- The bullets `•` `◦` `▪` `●` `○` `■` `‣` `⁃` need no space after them. The bullets `-` `*` `+` `·`
  `–` `—` need a space, or the end of the line.
- One checkbox may come next, or first, with or without a space after it. An empty one is `[ ]`,
  `[]` or `☐`, and is dropped.
- A ticked one is `[x]`, `[X]`, `☑`, `☒`, `✓`, `✔` or `✅`, in plain or emoji form. That job is done,
  so its line is skipped.
- A heading is skipped. It starts with one or more `#`, then a space or the end of the line.
- A line with nothing left is skipped. If no errand remains, the list is refused as an empty one is.
  Skipped arguments never make it read standard input.

Anything else is part of the errand, as in `10 Downing Street`, `-5 degrees` and `#1 fan`. An
argument that would be taken for an option, such as `-milk` or a `-` and then a tab, goes after
`--`.

## Limits

- An errand that starts with `-o` is taken for that option, unless it comes after `--`. So
  `out/doormat gym "-order cake"` saves a map in a file called `rder cake`.
- A line's name has room for 20 characters. If its first word is longer than that, the word is cut
  short with "…".
- Stacked accents, as on `Ỗ`, may be clipped at the top of a name. Single accents fit.

## How sure it is

The proofs are about the map's layout, and hold for every map that gets drawn. They stop where the
layout is written out as SVG. Reading the list, and working out which errands `--done` names, are
only tested.

**Proved**
- There's one weed for each errand that isn't done, in order, and none for one that is. However it
  settles or moves, it keeps the shape that it grew in.
- After `--done`, each line that's left keeps its name and its service notice. It also keeps the
  number that chooses its color.
- Each weed is in one piece, and made of single steps that are level, upright or at 45 degrees,
  however it's turned and moved.
- Two weeds have an interchange at a point of the map's grid exactly when both pass through it.
- The first weed stands on the ground, and passes through Doormat.
- Without `--done`, the heap keeps these rules:
  - Every weed rests, which means that it touches the ground, the roof or an earlier weed somewhere
    below its center. One touch at its side is enough, so a weed may hang with nothing under it.
    The proof takes the program's word for where a weed's center is.
  - The first weed leans on the door, and each of the others touches an earlier one.
  - No part of a twig is under the ground, or inside the house's walls and roof. The chimney isn't
    counted.
  - Two weeds' twigs never meet between the grid's points. This takes a twig as a line with no width
    and sharp bends.
- The boxes that hold station names never overlap. That each box has the right words in it, and
  that they fit, is only tested.
- No two stations have the same name, and nor do two lines, by the program's own way of comparing
  names. That it ignores case and invisible characters is only tested. Names that differ by a
  look-alike letter from another script count as different.
- Each name's box is within 15 pixels of its station, across and up (22 for Doormat), or else at the
  end of the thin line that ties it there. It never covers the middle of its station.
- When a name has to appear, the search for room always ends with that name on the map.

**Checked on every run,** so the program would stop rather than draw a map that breaks it
- With `--done`, what's left keeps the heap's rules above, with one difference. A weed needn't touch
  an earlier one, so long as some chain of weeds joins it to the door. It's proved that a heap that
  passes the check does all that.
- The scenic journey starts at Doormat, follows the twigs of its lines with no jump, and only
  changes lines at an interchange between them. It's proved that a journey that passes the check
  does all that.
- A planned journey can be traced in the same way from its start to its end, and rides no avoided
  line. No other such journey is better, by the rules above and all their tie-breaks, and the answer
  is only "no journey" when there's none. It's proved that an answer that passes the check does all
  that. Working out which stations and lines were asked for, and which interchanges have names, is
  only tested.

**Only tested**
- A list of errands always gets a map. The program would stop if a weed found no resting place, or
  if the planner found no way to the sky. Nor is it proved that the loops that grow a weed, plan
  the journey, move weeds after `--done` and number a repeated name come to an end.
- No weed moves without need. The tests show that nothing moves if what's left is a heap as it lies,
  and that no group of moved weeds could be put back, by trying every group on lists of up to 30.
- A finished errand's name and color are nowhere on the map, in the key or in the directions.
  Finishing the last errands is the same as leaving them off, and the order doesn't matter.
- The search for the best journey comes to an end, with an answer that passes its check. It's
  compared with a slow, plain search on small maps.
- The scenic journey has three changes where the heap allows, and Open Air is open to the sky.
- The directions match the journey, and the card has the same words.
- Asking for a journey changes no weed, station or name. A refusal prints nothing on standard
  output, and saves nothing.
- The highlight, the footprints, the numbered rings and the discs show that journey alone, and cover
  no name. The highlight stands out from every line's color.
- Every line has its three stops, on its own twigs and with its own name.
- No name covers a twig, a ring, a stop's mark, another's thin line or the house. None is as near
  to another station as to its own, and no thin line runs through another station. NOTES.md has the
  exceptions, for very crowded maps.
- A line's name keeps its errand's last word, if it can reach it in 20 characters.
- Names that differ only in case or invisible characters count as the same, and each keeps its own
  capitals.
- Each step of `--curl` from 5 to 10 is curlier than the one below, taken over 150 weeds. That's
  measured by test/curl.py.
- A weed never touches itself, and has no bend sharper than 45 degrees.
- Each line that's still to do is one errand, however it ends, and whether it's in an argument or on
  standard input.
- The same words and options draw the same map, with or without a list's marks, headings and ticked
  lines.
- The SVG shows the layout. Each interchange gets its ring, each name is drawn in its box at its
  own station, and a stop's mark, a bar in the key and a bar on the card have their line's color.
  Nothing in the key or on the card is hidden, or off the sheet.

test/picture.py checks the resting, the interchanges, the journey, the names and the colors from the
SVG alone, on up to 300 errands. test/journeys.py checks the pictures of planned journeys against
the map with none asked for, and test/finished.py checks those with errands done against the whole
list's. test/house.py checks that the walls, the roof, the door and the ground are drawn on the
outline that the weeds rest on. A twig on that outline has to touch them, and sink in by no more
than a pixel and a half.
