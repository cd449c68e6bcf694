# All Lines from the Doormat

Tell it what you meant to do today, and it draws why you'll be staying in. Each errand grows into a
tumbleweed, the weeds pile up against your front door, and the heap is drawn as an SVG transit map,
with directions for a beetle.

    stet release -o out/doormat

    out/doormat "go to the post office" "call the dentist" bank "buy milk" "dry cleaning" -o today.svg
    printf 'post office\nvet\ngym\ntax return\n' | out/doormat --wind 9 --forking 8 > shaggy.svg

Open the file in a browser. Give it four errands or more, and the beetle gets its three changes.
With no errands on the command line, it reads one from each line of standard input.

| Option | Default | What it does |
|-|-|-|
| `--wind 0..10` | 4 | Builds a steeper, more tangled heap, with more stray twigs |
| `--forking 0..10` | 3 | Puts more twigs on each weed |
| `--curl 0..10` | 5 | Curls the twigs further inward |
| `--seed N` | 0 | Grows different weeds from the same words |
| `-o FILE` | | Saves the map instead of printing it |

It exits with 2 for a bad option, unreadable input or an empty list, and with 1 if it can't write
the map. A hundred errands take half a second, and a thousand about 20 seconds.

## How sure it is

**Proved**
- The heap has as many weeds as there are errands.
- Two weeds have an interchange at a point of the map's grid exactly when both pass through it.
  That twigs never meet between those points, and that each interchange gets its ring, is only tested.
- The boxes that hold station names never overlap, and no two names are the same. Each name is
  clipped to its box when it's drawn, which is only tested.

**Checked on every run,** so the program would stop rather than draw a map that breaks these
- Every weed touches the ground, the roof or an earlier weed somewhere below its center, and has no
  point under the ground or inside the house.
- The beetle's journey starts at Doormat, follows the twigs of its lines step by step, and only
  changes lines at an interchange between them.

**Only tested**
- Every weed finds a resting place, and the first leans on the door.
- There are three changes, Open Air is open to the sky, and the directions match the journey.
- Every line has its three stops, and names keep clear of the twigs.
- Twigs keep to 45-degree bends, and the same words and options draw the same map.

test/picture.py checks the resting, the interchanges, the journey and the names again, from the SVG
alone.
