# Notes

## Open questions
- With both "get a hair cut" and "get a haircut" on the list, should `--done getahaircut` finish the
  first? It's refused, as it would be for two names, rather than blow away a weed that may not be
  meant.

## Rules that must always hold
1. Every line of my list that's still to do is one tumbleweed, however the list is given. The same
   words and options always draw the same map.
2. No weed floats. Each rests on the ground, the house or a weed that blew in before it, and the
   first leans on the door.
3. There's an interchange wherever two weeds touch, and nowhere else.
4. I can trace every journey with a finger, from its start to its end. It only changes lines at
   interchanges, and never rides an avoided line.
5. Station names never overlap, and no two stations have the same name. Each is beside its own
   station or at the end of its thin line, can't be taken for another station's, and never covers
   a twig, a ring or the house.
6. Twigs only run level, upright or at 45 degrees, and never go through the house or the ground. At
   every `--curl`, no bend is sharper than 45 degrees.
7. A stop's mark, a line's bar in the key and a leg's bar on the card have that line's color.
8. A list of errands always gets a map, unless `--done` or the journey that's asked for is refused.
9. A list draws the same map, byte for byte, with or without its list marks, headings and ticked
   lines.
10. No two stations, and no two lines, have names that differ only in case or invisible characters.
11. The walls, the roof and the ground are drawn where the weeds take them to be.
12. A planned journey is the best there is, and I'm only told "no journey" when there's none. The
    best has the fewest changes and then the fewest minutes, or the other way round with `--hurry`.
    Among equals it has the fewest changes at unnamed interchanges, then the shortest first leg,
    then the shortest second, and so on.
13. Asking for a journey never moves a weed, and never moves, adds, drops or renames a station.
14. The highlight, the footprints and the numbered rings show one journey alone, and no mark covers
    a name.
15. The card has the same words as the printed directions.
16. A refusal prints nothing on standard output, and leaves any `-o` file alone.
17. `--done` blows away only the errands that I name. A finished errand leaves nothing behind on the
    map, in the key or in the directions.
18. Every other errand keeps its weed, its color, its line's name and its service notice.
19. No weed moves without need, alone or in a group. If any of those that moved went back together,
    with the others as drawn, the heap would break rule 2, have a weed that can't be reached from
    Doormat, or have twigs that meet with no room for an interchange.
20. Finishing only the last errands of a list draws the same map, byte for byte, as leaving them
    off. The order of the `--done` options doesn't matter, and nor does naming a line twice.

## Other rules
- A line is named after its errand, without openers such as "go to the" or articles, in at most 20
  characters. If the name reaches the errand's last word, it keeps that word, whatever it is, and
  starts it with a capital: Turn Heating On, Buy Vitamin A. A name that's cut short doesn't end with
  a word such as "about" or "on".
- Case and spacing don't change a weed's shape. Lines and words with nothing to see are skipped, and
  soft hyphens and marks that change the text's direction are dropped.
- In a list's marks, a tab or any run of spaces counts as one space, even inside `[ ]`. An empty
  checkbox, or a bullet that needs no space, may be in emoji form too, as ▪️ is.
- What follows the marks is the errand, even if it looks like another mark. So "- # milk" isn't a
  heading, and "[ ] 1. milk" keeps its number.
- A name that's taken becomes "Bank Again", then "Bank 3". A repeated errand gets its own line.
  Each name keeps its own capitals, so "bank" and "BANK" give Bank and BANK Again. Doormat and Open
  Air are always taken.
- Case is ignored in names as it is in a weed's shape, by Unicode's default rules. So "ß" is "SS",
  but Turkish's dotless "ı" isn't "I".
- Every line stops at its errand, at Tomorrow and at Eventually, however crowded the map. Up to four
  more stops, and the names of interchanges where the scenic journey doesn't change, only appear
  where they fit.
- A name that has to appear, and has no room beside its station, is tied to it by a thin line of up
  to 100 grid steps. Only if there's no other way may the name or its line pass another station,
  and only if that fails too may the line cross another name. If there's no room at all within that
  reach, the name goes straight up until there is.
- So with many errands that are each one long word, a thin line may run over the house (seen from 12
  such errands), pass another station (from about 25) or cross another name (from 50).
- Stops are on tips and straight stretches, away from other stations' names and thin lines. A line
  that has no such place left for one of its three stops gets it at its roomiest point.
- Each step of `--curl` above 5 coils another fifth of the boughs and twigs, as far as there's room.
  Taken over many weeds it's curlier than the step below, though one weed may not be. Coils take up
  room, so a curlier weed has slightly fewer twigs. The wind's strays are never coiled.
- The wind blows from the right. A weed settles on the ground or in a hollow, and only perches on
  one other weed when it has no such place. Every weed can be reached from Doormat.
- When an errand is finished, a weed that still rests on one earlier weed stays there, and so does
  one that can only be reached by way of later weeds. If the first errand is finished, the first
  that's left goes to the door.
- Weeds that have to move go in the list's order. Each takes the place where it saves the most
  neighbors from moving. Among equals it would rather not perch, then not turn over, then not go
  far. It only climbs to a perch, or pushes out a weed that could have stayed, if it has no other
  place.
- Then the moved weeds that can go back do, first singly and then in groups. If two groups could
  each go back but not both, it's the one with the earliest weed that's not in the other.
- With one to three errands, the scenic journey has one change fewer than there are lines. If
  finished errands leave no chain of four lines from Doormat, it takes the longest that there is.
- A finished line's name is free for what's left. With "Dither Cross" done, an interchange may be
  called that, and with "Haircut" done, `--avoid haircut` means a line called Hair Cut.
- The scenic journey never takes a line twice, but may take three changes where fewer would do. If a
  heap buries every line that's three changes away, as one with errands done now and then does, it
  takes as many as get it to the top.
- A station or a line may be asked for with spaces left out or put in, as "openair" is. If that fits
  several names, it means the one that's split into the same words, and is unknown if none is. An
  errand's words are matched in the same way, once no line's name has fitted. So with "pop corn" and
  "popcorn" on the list, `--done "pop corn"` finishes Popcorn, and `--done corn` the other.
- Closing a line doesn't change any other line's service notice.
- Ticks and bars are stops, rings are interchanges, numbered rings are the beetle's changes, and
  diamonds are Doormat and Open Air.
- A numbered ring, or the disc at a journey's start or end, is drawn smaller where it would
  otherwise touch a name. The highlight stops short of a name too.
- The first 372 lines have different colors, and then they come round again.
- The chimney is scenery, and no part of the house. Nothing keeps a twig off it.
