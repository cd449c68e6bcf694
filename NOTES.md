# Notes

## Open questions
There are none.

## Rules that must always hold
1. Every line of my list that's still to do is one tumbleweed, however the list is given. The same
   errands and options always draw the same map, byte for byte, with or without list marks, headings
   and ticked lines.
2. A list of errands always gets a map, unless `--done` or the journey that's asked for is refused.
   A refusal prints nothing on standard output, and leaves any `-o` file alone.
3. No weed floats. Each rests on the ground, the house or a weed that blew in before it. The first
   leans on the door, and every weed can be reached from Doormat.
4. Twigs only run level, upright or at 45 degrees, with no bend sharper than 45 degrees. They never
   go through the house or the ground, which are drawn where the weeds take them to be.
5. There's an interchange wherever two weeds touch, and nowhere else.
6. No two stations, and no two lines, have the same name, even if case and invisible characters are
   ignored. Station names never overlap. Each is beside its own station or at the end of its thin
   line, can't be taken for another station's, and never covers a twig, a mark or the house.
7. A stop's mark, a line's bar in the key and a leg's bar on the card have that line's color.
8. I can trace every journey with a finger, from its start to its end. It only changes lines at
   interchanges, and never rides an avoided line.
9. A journey that I ask for is the best there is, in the order that README.md gives, and I'm only
   told "no journey" when there's none. Asking never moves a weed, and never moves, adds, drops or
   renames a station.
10. The highlight, the footprints and the numbered rings show one journey alone, and the card has
    the same words as the printed directions.
11. `--done` blows away only the errands that I name, and they leave nothing behind on the map, in
    the key or in the directions. Every other errand keeps its weed, its color, its line's name and
    its service notice.
12. No weed moves without need, alone or in a group. If any of those that moved went back together,
    with the others as drawn, the heap would break rule 3, or have twigs that meet with no room for
    an interchange.
13. Finishing only the last errands of a list draws the same map, byte for byte, as leaving them
    off. The order of the `--done` options doesn't matter, and nor does naming a line twice.

## Other rules

### Reading the list
- Case and spacing don't change a weed's shape. Case is ignored there and in names by Unicode's
  default rules, so "ß" is "SS", but Turkish's dotless "ı" isn't "I".
- Lines and words with nothing to see are skipped. Soft hyphens, and marks that change the text's
  direction, are dropped.
- In a list's marks, a tab or any run of spaces counts as one space, even inside `[ ]`. An empty
  checkbox, or a bullet that needs no space, may be in emoji form too, as ▪️ is.
- What follows the marks is the errand, even if it looks like another mark. So "- # milk" isn't a
  heading, and "[ ] 1. milk" keeps its number.

### Names
- A line is named after its errand, without openers such as "go to the" or articles, in at most 20
  characters. If the name reaches the errand's last word, it keeps that word, whatever it is, and
  starts it with a capital: Turn Heating On, Buy Vitamin A. A name that's cut short doesn't end with
  a word such as "about" or "on".
- A name that's taken becomes "Bank Again", then "Bank 3", and keeps its own capitals, so "bank" and
  "BANK" give Bank and BANK Again. Doormat and Open Air are always taken.
- A finished line's name is free for what's left. With "Dither Cross" done, an interchange may be
  called that, and with "Haircut" done, `--avoid haircut` means a line called Hair Cut.
- A station, a line or an errand may be asked for with spaces left out or put in, as "openair" is.
  If that fits several, it means the one that's split into the same words, and is refused if none
  is. So `--done getahaircut` is refused with both "get a hair cut" and "get a haircut" on the list.
- A line's name comes before an errand's words even if it's spaced differently. With "pop corn" and
  "popcorn" on the list, `--done "pop corn"` finishes Popcorn, and `--done corn` the other.

### The heap
- Each step of `--curl` above 5 coils another fifth of the boughs and twigs, as far as there's room,
  but never the wind's strays. Taken over many weeds it's curlier than the step below, though one
  weed may not be. Coils take up room, so a curlier weed has slightly fewer twigs.
- The wind blows from the right. A weed settles on the ground or in a hollow, and only perches on
  one other weed when it has no such place.
- The chimney is scenery, and no part of the house. Nothing keeps a twig off it.
- When an errand is finished, a weed that still rests on one earlier weed stays there, and so does
  one that can only be reached by way of later weeds.
- Weeds that have to move go in the list's order. Each takes the place where it saves the most
  neighbors from moving. Among equals it would rather not perch, then not turn over, then not go
  far. It only climbs to a perch, or pushes out a weed that could have stayed, if it has no other
  place.
- Then the moved weeds that can go back do, first singly and then in groups. If two groups could
  each go back but not both, it's the one with the earliest weed that's not in the other.

### The scenic journey
- With one to three errands, it has one change fewer than there are lines. If finished errands leave
  no chain of four lines from Doormat, it takes the longest that there is.
- It never takes a line twice, but may take three changes where fewer would do. If a heap buries
  every line that's three changes away, as one with errands done now and then does, it takes as many
  as get it to the top.

### The map
- Ticks and bars are stops, rings are interchanges, and diamonds are Doormat and Open Air.
- Every line stops at its errand, at Tomorrow and at Eventually, however crowded the map. Up to four
  more stops, and the names of interchanges where the scenic journey doesn't change, only appear
  where they fit.
- Stops are on tips and straight stretches, away from other stations' names and thin lines. A line
  that has no such place left for one of its three stops gets it at its roomiest point.
- A name that has to appear, and has no room beside its station, is tied to it by a thin line of up
  to 100 grid steps. If there's no room at all within that reach, the name goes straight up until
  there is.
- A thin line may run across the house, even on an everyday list of six errands, though that's rare.
- Only if there's no other way may a name or its thin line pass another station, and only if that
  fails too may the line cross another name. With errands that are each one long word, the first
  has been seen from about 25 errands, and the second from 50.
- A numbered ring, or the disc at a journey's start or end, is drawn smaller where it would
  otherwise touch a name. The highlight stops short of a name too, and stands out from every line's
  color.
- The first 372 lines have different colors, and then they come round again.
