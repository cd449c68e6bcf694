# Reviews

## 2027-01-07, of 2b2b35c

**Tried**
- All 23 given cases, and 52,000 random lists of 3 to 24 errands with `--done`. None panicked or
  hung.
- 18,000 thinned heaps, read back from the SVG, with sets of moved weeds put back together.
- 3,000 lists with repeats, other scripts and errands named like stations. They passed
  test/picture.py's checks with and without `--done`, and finishing the last errands gave the same
  bytes as leaving them off. A planned journey on each matched a separate search in changes and
  minutes.
- 12,000 everyday maps, for names that could be taken for another station's. There were none.
- A byte order mark, CRLF, input cut inside a character, a 3 MB word, the map piped back in, `-o`
  through a link, a full disk and the extreme seeds.
- 1,000 errands took 26 s, or 86 s with the first half done, as README.md says. 300 errands of 20 Ws
  with `--forking 10 --wind 10` took 52 s.

### Bug: `--done` moves weeds that could all have stayed

    doormat hedge passport gym laundry optician tyres library --done hedge

- **Right answer:** Laundry and Tyres stay where they are in the whole list's map. The ticket and
  rule 19 of NOTES.md say that no weed moves without need, and these two have none. Put both back,
  and leave the other four just where the program drew them. Both stand on the ground, every twig
  meets cleanly, and the way from Doormat is Passport, Gym, Optician, Library, Laundry, Tyres. That
  heap passes `heap.checked`, and `is_sound` in src/resettling.tests.
- **What it did:** Laundry moved 14 grid steps toward the door, and Tyres 11.
- **How often:** in 33 of the 18,000 heaps. README.md allowed that the moves may not be the fewest,
  but here no other weed has to land anywhere else. In this one, five of the seven that move could
  have stayed (Piano, Florist, Optician, Lawn and Recycling), and it passes the same two checks:

      doormat stamps windows piano florist boiler plumber ironing laundry optician dentist tax \
          passport lawn tyres haircut recycling --done stamps --done ironing

### For the owner to decide

README.md or NOTES.md allows each of these, so none is counted as a bug.

1. **May a weed hang by its side?** One touch below its center counts as a rest. With
   `parcel plumber chemist bank bins hedge --done bank`, Hedge touches nothing under it, and hangs
   in the air from Bins on its left. About 1 in 500 thinned heaps has such a weed.
2. **May a weed rest on a later one?** SPEC.md says "another weed", and rule 2 says an earlier one.
   With `rent groceries lawn laundry library haircut tyres --done groceries`, what's left is in one
   piece as it lies, with Haircut on Tyres and Tyres on Lawn. Yet Lawn and Laundry both move.
3. **Should finishing the first errand move so much?** `gym windows bins vet milk --done gym` moves
   all four that are left. This goes with the open question in NOTES.md.
4. **May the scenic journey have more than three changes?** SPEC.md says three, and the ticket only
   speaks of fewer. `milk council insurance school tax bread passport --done milk` has four. About 1
   in 400 thinned heaps has more than three, and the most was 14, from a list of 24.
5. **May a thin line run across the house on an everyday map?** NOTES.md expects that from 12
   errands that are each one long word. It happened in 9 of the 12,000 everyday maps, once with only
   six errands. Here, Book Summer Holiday Eventually is named on the far side of the house:

       doormat "book summer holiday" tax "renew car insurance" "call the dentist" \
           "go to the post office" boiler "email the accountant" cobbler laundry

6. **Should an argument with several lines be several errands?** `doormat "$(cat list)" gym` reads
   the whole list as one errand. If the list starts with a heading, all of it is skipped with no
   warning, and the map has only Gym.
7. **Should `--done` take an errand as it was typed?** It only takes the line's name, as the ticket
   asks. So `--done "go to the post office"` is refused, a word of over 20 letters needs its "…",
   and the errand `ıspanak` can't be finished by `--done ıspanak`, since its line is Ispanak.
