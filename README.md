# Put the Snapshots in Order

Makes a printable puzzle of shuffled party photos. Candles burn down, the cake gets eaten and
Grandma's scarf grows, but each photo is cropped or has a guest in the way. The reader counts stripes
and slices to put the photos back in order, and the key circles the evidence for each step.

    stet build                                                 # builds tmp/main
    tmp/main --out sheet.svg --key key.svg                     # a random puzzle and its key
    tmp/main --level hard --seed 3 > sheet.svg                 # a particular sheet
    tmp/main --level hard --seed 3 --key key.svg > /dev/null   # its key, later

Both files are pages in SVG, with the level and the seed at the foot. They're A4, or US Letter with
`--paper letter`. The paper never changes the puzzle.

| `--level` | Photos | Objects that change | Objects that the reader needs |
|-|-|-|-|
| easy | 5 | 4 | 1 |
| medium (the default) | 6 | 5 | at least 3 |
| hard | 8 | 6 | at least 4 |

It exits with 1 if it can't save a file, and with 2 for a wrong option, which includes a `--key` that
names the sheet's own file. In that one case the sheet is still saved.

## When a save fails

If the sheet's file or the key's can't be written, as with a missing folder or a full disk, the
message names it. Both files are left as they were, or still absent, and nothing is printed. There
are limits:

- What has gone down a pipe or to a device can't be taken back. So a key that's sent to one follows
  the sheet, which is already saved or printed if the key then fails. /dev/stdout, /dev/stderr and
  /dev/fd/N count as devices, even if the shell sends them to a file.
- With `> sheet.svg`, the shell empties that file before the program starts. Use `--out` to keep it.
- An interrupted run, two runs at once, or a failure in the last step of putting the files in place
  may leave a sheet and a key that don't match. An interrupted run may also leave hidden files whose
  names end in `.saving~`, which can be deleted.

The seeds at the foot show whether a sheet and a key match: they do if the level and the seed are the
same on both. In a set, compare each sheet with the key that has its number.

The old files are kept until both new ones are written, so the disk needs room for all four.

## A class set

    tmp/main --level easy --count 30 --paper letter --out class.html --key keys.html
    tmp/main --level mixed --count 30 --out class.html --key keys.html   # ten of each level, on A4
    tmp/main --level easy --count 30 --seed 1 --list                     # just the answers, as text

`--count` makes from 1 to 100 numbered puzzles. To print them, open class.html in a browser and print
it with the default settings. Each sheet takes one side, and has its number and a line for a name.
Do the same with keys.html, which opens with a list of all the answers, and then has each key. Each
file is complete in itself, and class.html has no answers in it.

A set is HTML, which a browser won't open under a name ending in `.svg`. So with `--count`, an `--out`
or `--key` that ends in `.svg`, in any mix of capitals, is refused as a wrong option. Use a name ending
in `.html`. Only the name as typed is looked at. Otherwise a name's ending doesn't change what's
saved: a single puzzle is always SVG, and a set is always HTML.

No two puzzles in a set have the same answer, and none is solved by moving one photo. Seeds are tried
upward, and one that would break either rule is passed over. To get a set again, give the same level
and count, and the seed at the foot of puzzle 1. To get one puzzle again, give its own level and seed
without `--count`.

`--list` prints a line such as `4 easy 5 DACEB` for each puzzle: its number, level, seed and answer.
It can't go with `--out`, `--key`, `--paper` or `--outline`. It and `--level mixed` both need
`--count`.

## In outlines, for a photocopier

    tmp/main --outline --out sheet.svg --key key.svg
    tmp/main --outline --level easy --count 30 --out class.html --key keys.html

`--outline` draws the sheets, the keys and the marking list as black lines on white, with no color or
gray, like pages of a coloring book. It works at every level and on either paper. The puzzles, the
words and where things lie are the same as in color, so a key in color fits a sheet in outlines.
Each measure of lemonade is a band with bubbles in it.

## What's proved, checked and tested

The program stages parties at random, and keeps the first that passes its checks. These rules are
**checked for every puzzle**, and it's proved that no puzzle can be made without passing them:

- It has as many photos and objects as the table says. Candles, a cake and a scarf are among them,
  and no kind of object is there twice.
- No change runs backward, in view or out of it, and each object is seen to change.
- Each photo is linked to the next by an object that has changed, and is in full view in both.
- On the easy level, one object makes all of those links. On medium no two do, and on hard no three.
- Every photo hides an object, leaves none half hidden, and has the shape of its print.
- The sheet's layout has each photo once, and isn't the answer or its reverse.

From those, this is **proved** (src/reader.stet) for a reader who tells objects apart by their kind,
counts what's in view, and takes each direction from the two counts in the legend:

- The key's order fits what they count, and no other order does.
- One object is enough on the easy level. Any two on medium, or three on hard, fit a wrong order too.
- Each step of a change adds to the scarf or the painting, or takes from any other object, as the
  legend's counts do. A count is always from 1 to 6.

It's also **proved** that:

- No point of an object "in full view" is cropped or behind a guest, and every point of a hidden one is.
- The spots for the photos run from left to right, and then down.
- Making and drawing a puzzle or a set use no clock, no file, and no chance but what the seed gives.
- A run without `--count` makes one puzzle, from the level and seed that were asked for. It hands that
  puzzle and seed to the code that draws the sheet and the key.
- The drawing code is told to use outlines when `--outline` is given, and never otherwise.

Of a set, it's **proved** (src/class_set.stet and src/main.stet) that:

- It has as many puzzles as were asked for, numbered from 1, and at the right levels.
- Each is the puzzle that its level and seed give alone, so it keeps all of a puzzle's rules.
- No two have the same answer, and none is solved by moving one photo.
- A run makes one set, and `--outline` has no part in choosing it. That same set is handed to the code
  that draws the sheets, the keys and the list.

Which seeds a set takes is only tested, even that it starts from `--seed`.

**The proofs stop at a plan** of the scene, in which objects and guests are rectangles and a count is
a number. An object's rectangle holds just the part that changes, so its table, chair or easel may be
partly hidden. No proof is about what the drawing code puts on a page, or what `--list` prints. The
rest is **only tested**:

- That the pages match the plan. `stet test` reads their source for where each photo lies, the number
  of things drawn, the legend's words and pictures, the answer boxes, the key's numbers and captions,
  the seed at the foot, and any attribute that could make a guest see-through.
- That the sheet's sentences are true. A test reads them off the sheet, and tries the hint and the
  rules for counting on its puzzle.
- That the pages look right too. test/solve.py has Chromium draw 31 puzzles, on both papers and alone
  or from sets, reads each legend, takes the photos by where they lie on the paper, counts what can
  really be seen, searches all the orders, and compares the result with the key's letters, numbered
  circles and captions. It also compares pixels, to see that hidden objects leave no trace inside a
  picture, and that each counted thing, character, circle, answer box and arrow stands out. It's
  skipped if there's no Chromium, and then nothing checks that those can be seen.
- That pages in outlines have no color or gray, have black lettering, and have their words and things
  where they are in color. `stet test` reads their source for that. test/solve.py solves 12 puzzles in
  outlines too. It looks for colored pixels and for patches of gray or black, and sees that each counted
  thing has a line around it, and that each of the key's numbers touches its circle.
  test/printing.py sees that the PDFs have no other paint. No real photocopier was tried.
- That each measure of lemonade in view shows its bubbles, in outlines. test/solve.py finds them in the
  pixels of the sheets, their legends and the keys.
- That pages stay byte for byte as they were, in color and in outlines. The tests pin some single
  puzzles and sets.
- That a set starts from `--seed` and passes over no seed that it could use, and so comes again from
  puzzle 1's seed. The tests compare it with a plain model.
- That a set's sheet or key is the single one byte for byte, apart from its number and name line, and
  matches its row in the list. test/solve.py measures the line, the room around both, and that a
  Letter page's drawing is centered and 6 mm from the edges. It does so in the fonts that it finds.
- That each page prints whole on one side. test/printing.py has Chromium print sets on both papers,
  and a single Letter puzzle, and reads the PDFs. It's skipped too if there's no Chromium. No other
  browser is tested.
- That only the objects tell the time. The code that lays out the sheet isn't given the answer, and
  tests show that the room, the guests and the cat are drawn alike at any stage. Over 300 medium
  puzzles, no guest, pose, width of frame or place on the sheet leans toward the start or the end.
- That the search finds a puzzle, on a sample of seeds. The proofs would let it give up, and would
  let a set's search go on forever. The largest easy set needs 100 of the 102 answers that it may use.
- That a level and a seed keep their puzzle when the program changes. The tests pin the plans of 315.
- That the options are read rightly, that a set is refused under a name ending in `.svg`, that each
  page is saved whole in the place that was asked for, and that the exit codes are right.
- That a failed save leaves both files as they were. `stet test` tries missing and read-only folders
  and a full or failing disk, all simulated. test/failed_saves.py tries real pipes and limits on size.

Hidden objects are still in the SVG or HTML file, so someone who opens it in an editor can uncover
them.
