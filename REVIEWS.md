# Reviews

The three bugs below have since been fixed. The owner has also had lines end as the first review's
question 6 and the second's question 3 suggest, let `--done` take an errand's words, and had a name
keep its errand's last word. The rest of what the reviews asked about stays as it is.

## 2027-01-07, of 2b2b35c

**Tried**
- All 23 given cases, and 52,000 random lists of 3 to 24 errands with `--done`. None panicked or
  hung.
- 18,000 thinned heaps, read back from the SVG, with sets of moved weeds put back together.
- 3,000 lists with repeats, other scripts and errands named like stations. They passed
  test/picture.py's checks with and without `--done`, and finishing the last errands gave the same
  bytes as leaving them off. A planned journey on each matched a separate search in changes and
  minutes.
- 12,000 everyday maps, for names that could be taken for another station's. There were none.
- A byte order mark, CRLF, input cut inside a character, a 3 MB word, the map piped back in, `-o`
  through a link, a full disk and the extreme seeds.
- 1,000 errands took 26 s, or 86 s with the first half done, as README.md says. 300 errands of 20 Ws
  with `--forking 10 --wind 10` took 52 s.

### Bug: `--done` moves weeds that could all have stayed

    doormat hedge passport gym laundry optician tyres library --done hedge

- **Right answer:** Laundry and Tyres stay where they are in the whole list's map. The ticket and
  rule 19 of NOTES.md say that no weed moves without need, and these two have none. Put both back,
  and leave the other four just where the program drew them. Both stand on the ground, every twig
  meets cleanly, and the way from Doormat is Passport, Gym, Optician, Library, Laundry, Tyres. That
  heap passes `heap.checked`, and `is_sound` in src/resettling.tests.
- **What it did:** Laundry moved 14 grid steps toward the door, and Tyres 11.
- **How often:** in 33 of the 18,000 heaps. README.md allowed that the moves may not be the fewest,
  but here no other weed has to land anywhere else. In this one, five of the seven that move could
  have stayed (Piano, Florist, Optician, Lawn and Recycling), and it passes the same two checks:

      doormat stamps windows piano florist boiler plumber ironing laundry optician dentist tax \
          passport lawn tyres haircut recycling --done stamps --done ironing

### For the owner to decide

README.md or NOTES.md allows each of these, so none is counted as a bug.

1. **May a weed hang by its side?** One touch below its center counts as a rest. With
   `parcel plumber chemist bank bins hedge --done bank`, Hedge touches nothing under it, and hangs
   in the air from Bins on its left. About 1 in 500 thinned heaps has such a weed.
2. **May a weed rest on a later one?** SPEC.md says "another weed", and rule 2 says an earlier one.
   With `rent groceries lawn laundry library haircut tyres --done groceries`, what's left is in one
   piece as it lies, with Haircut on Tyres and Tyres on Lawn. Yet Lawn and Laundry both move.
3. **Should finishing the first errand move so much?** `gym windows bins vet milk --done gym` moves
   all four that are left. This goes with the open question in NOTES.md.
4. **May the scenic journey have more than three changes?** SPEC.md says three, and the ticket only
   speaks of fewer. `milk council insurance school tax bread passport --done milk` has four. About 1
   in 400 thinned heaps has more than three, and the most was 14, from a list of 24.
5. **May a thin line run across the house on an everyday map?** NOTES.md expects that from 12
   errands that are each one long word. It happened in 9 of the 12,000 everyday maps, once with only
   six errands. Here, Book Summer Holiday Eventually is named on the far side of the house:

       doormat "book summer holiday" tax "renew car insurance" "call the dentist" \
           "go to the post office" boiler "email the accountant" cobbler laundry

6. **Should an argument with several lines be several errands?** `doormat "$(cat list)" gym` reads
   the whole list as one errand. If the list starts with a heading, all of it is skipped with no
   warning, and the map has only Gym.
7. **Should `--done` take an errand as it was typed?** It only takes the line's name, as the ticket
   asks. So `--done "go to the post office"` is refused, a word of over 20 letters needs its "…",
   and the errand `ıspanak` can't be finished by `--done ıspanak`, since its line is Ispanak.

## 2027-01-07, of dab6366

This looks where the review above didn't. Its bug is still open.

**Tried**
- 34,000 lists of 1 to 50 errands with `--wind`, `--forking` and `--curl` at random, often at 0 or
  10, and 15,000 of them with `--done`. None panicked or hung, and every whole list of four or more
  got its three changes.
- 3,200 more such maps passed test/picture.py's checks. No thin line ran through a station, and no
  stop's mark touched another mark, another line or the ground.
- 12,700 planned journeys, with `--avoid`, `--hurry` and `--done`, against a separate search that
  had only the SVG. Every leg's words and every tie-break matched, as did 3,100 "no journey"s.
- What each step of each dial changes, the names that everyday phrases get, and odd options.
- Maps in Chromium, with accents, Cyrillic, Hebrew, Arabic, emoji and markup in the errands.
- Eight runs saving to one file at once, `-o` to a named pipe or a private file, and standard input
  that's closed, a folder or UTF-16.
- 1,000 errands took 30 s, or 42 s if they're all the same. Journeys across 1,000 took under a
  minute.

Both bugs are small.

### Bug: an errand that fits loses its last word

    doormat "turn heating on" "turn heating off" "check in" --directions

- **Right answer:** the lines are Turn Heating on, Turn Heating Off and Check in, however "on" and
  "in" are capitalized. NOTES.md says that a name is its errand without openers or articles, in at
  most 20 characters. These have 16 at most, and their last words are neither.
- **What it did:** they're Turn Heating, Turn Heating Off and Check. "Lie in" is Lie, too.
- **What follows:** `--done "turn heating on"` is refused. And `doormat "check in" check gym --done
  check` blows away the weed of "check in", while "check" stays as Check Again.

### Bug: `--curl` does nothing above 7

    doormat "go to the post office" "call the dentist" bank "buy milk" "dry cleaning" --curl 10

- **Right answer:** twigs that curl further than with `--curl 7`. README.md gives the range as 0 to
  10, and `--help` says that it's "how far each twig curls inward".
- **What it did:** 7, 8, 9 and 10 draw the same map, byte for byte. So did all of 1,000 random lists
  of five errands, half of them with other seeds and dials.

### For the owner to decide

1. **May a name lose the word that matters?** "buy vitamin A" is Buy Vitamin, "visit Pop tomorrow"
   is Tomorrow, and "pay for prescriptions" is Pay. Each follows the rule in NOTES.md.
2. **Should an errand that starts with `-o` be refused?** `doormat gym "-order cake"` prints
   nothing, exits with 0, and saves Gym's map in a file called `rder cake`. README.md does say to
   put such an errand after `--`, but `-milk` gets an error.
3. **Should a lone carriage return, or U+2028, end a line of standard input?** Each counts as a
   space. So `printf 'bank\xe2\x80\xa8vet\n' | doormat` draws one line, Bank Vet, and
   `printf '# Today\rbank\rvet\r' | doormat` says that no errands were given.
4. **Do names need room for stacked accents?** In Chromium with Liberation Sans, the top of a name's
   box cuts most of the tilde off `Ỗ`, on the map and on the card. Single accents fit.
