# Notes

## Open questions
None.

## Rules that must always hold
1. Every errand is one tumbleweed, and the same words and options always draw the same map.
2. No weed floats. Each rests on the ground, the house or a weed that blew in before it, and the
   first leans on the door.
3. There's an interchange wherever two weeds touch, and nowhere else.
4. I can trace the beetle's journey with a finger, from Doormat to Open Air, and it only changes
   lines at interchanges.
5. Station names never overlap, and no two stations have the same name. Each is beside its own
   station or at the end of its thin line, can't be taken for another station's, and never covers
   a twig, a ring or the house.
6. Twigs only run level, upright or at 45 degrees, and never go through the house or the ground.
7. A stop's mark, a line's bar in the key and a leg's bar on the card have that line's color.
8. A list of errands always gets a map.
9. A list draws the same map, byte for byte, with or without its list marks, headings and ticked
   lines.
10. No two stations, and no two lines, have names that differ only in case or invisible characters.
11. The walls, the roof and the ground are drawn where the weeds take them to be.

## Other rules
- A line is named after its errand, without openers such as "go to the" or articles, in at most 20
  characters. Case and spacing don't change the weed's shape. Lines and words with nothing to see
  are skipped, and soft hyphens and marks that change the text's direction are dropped.
- In a list's marks, a tab or any run of spaces counts as one space, even inside `[ ]`. An empty
  checkbox, or a bullet that needs no space, may be in emoji form too, as ▪️ is.
- What follows the marks is the errand, even if it looks like another mark. So "- # milk" isn't a
  heading, and "[ ] 1. milk" keeps its number.
- A name that's taken becomes "Bank Again", then "Bank 3". A repeated errand gets its own line.
  Each name keeps its own capitals, so "bank" and "BANK" give Bank and BANK Again. Doormat and Open
  Air are always taken.
- Case is ignored in names as it is in a weed's shape, by Unicode's default rules. So "ß" is "SS",
  but Turkish's dotless "ı" isn't "I".
- Every line stops at its errand, at Tomorrow and at Eventually, however crowded the map. Up to four
  more stops, and the names of interchanges where the beetle doesn't change, only appear where they
  fit.
- A name that has to appear, and has no room beside its station, is tied to it by a thin line of up
  to 100 grid steps. Only if there's no other way may the name or its line pass another station,
  and only if that fails too may the line cross another name. If there's no room at all within that
  reach, the name goes straight up until there is.
- So with many errands that are each one long word, a thin line may run over the house (seen from 12
  such errands), pass another station (from about 25) or cross another name (from 50).
- Stops are on tips and straight stretches, away from other stations' names and thin lines. A line
  that has no such place left for one of its three stops gets it at its roomiest point.
- The wind blows from the right. A weed settles on the ground or in a hollow, and only perches on
  one other weed when it has no such place. Every weed can be reached from Doormat.
- One to three errands get one change fewer than they have lines.
- The beetle never takes a line twice, but may take three changes where fewer would do. If a heap
  ever buried every line that's three changes away, it would take as many as get it to the top.
- Ticks and bars are stops, rings are interchanges, numbered rings are the beetle's changes, and
  diamonds are the two ends of its journey.
- The first 372 lines have different colors, and then they come round again.
- The chimney is scenery, and no part of the house. Nothing keeps a twig off it.
