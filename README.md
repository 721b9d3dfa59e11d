# Put the Snapshots in Order

Makes a printable puzzle of shuffled party photos. Candles burn down, the cake gets eaten and
Grandma's scarf grows, but each photo is cropped or has a guest in the way. The reader counts stripes
and slices to put the photos back in order, and the key circles the evidence for each step.

    stet build                                                 # builds tmp/main
    tmp/main --out sheet.svg --key key.svg                     # a random puzzle and its key
    tmp/main --level hard --seed 3 > sheet.svg                 # a particular sheet
    tmp/main --level hard --seed 3 --key key.svg > /dev/null   # its key, later

Both files are A4 pages in SVG, with the level and the seed at the foot.

| `--level` | Photos | Objects that change | Objects that the reader needs |
|-|-|-|-|
| easy | 5 | 4 | 1 |
| medium (the default) | 6 | 5 | at least 3 |
| hard | 8 | 6 | at least 4 |

It exits with 1 if it can't save a file, and with 2 for a wrong option.

## What's proved, checked and tested

The program stages parties at random, and keeps the first that passes its checks. These rules are
**checked for every puzzle**, and it's proved that no puzzle can be made without passing them:

- No change runs backward, in view or out of it.
- Each photo is linked to the next by an object that has changed, and is in full view in both.
- Above the easy level, no one object makes all of those links.
- Every photo hides an object, and leaves none half hidden.
- The sheet's layout has each photo once, and isn't the answer or its reverse.

From those, it's **proved** (src/guarantees.stet) that the key's order fits what's in view, that no
other order does, and that above the easy level each object alone fits a wrong order too. It's also
proved that no point of an object "in full view" is cropped or behind a guest, and that every point
of a hidden one is. All of that is about a plan of the scene, in which objects and guests are
rectangles.

The rest is **only tested**:

- That the drawn pages match the plan. test/solve.py has Chromium draw 24 puzzles, counts what can
  really be seen, searches all the orders, and compares the result with the key's letters, circles
  and captions. It's skipped if there's no Chromium.
- That the search finds a puzzle for any seed, and that a level and a seed always give the same one.
- The numbers in the table above.
