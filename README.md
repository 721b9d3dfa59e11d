# Put the Snapshots in Order

This program makes printable puzzles of shuffled party photos, one at a time or for a whole class.
Candles burn down, the cake gets eaten and Grandma's scarf grows, but each photo is cropped or has a
guest in the way. The reader counts stripes and slices to put the photos back in order, and the key
circles the evidence for each step.

## Make and print a puzzle

Build the program, which writes tmp/main, and then have it make a puzzle and its key:

    stet build
    tmp/main --out sheet.svg --key key.svg

Each file is one page. To print it, open it in a browser and print it with the default settings.

Pages are A4 unless you ask for US Letter. A single A4 page takes two sides on a printer that's set to
Letter, so use `--paper letter` there. The paper never changes the puzzle.

    tmp/main --paper letter --out sheet.svg --key key.svg

There are three levels:

| `--level` | Photos | Objects that change | Objects that the reader needs |
|-|-|-|-|
| easy | 5 | 4 | 1 |
| medium (the default) | 6 | 5 | at least 3 |
| hard | 8 | 6 | at least 4 |

The puzzle is picked at random unless you give a `--seed`. A sheet and its key have their level and
seed at the foot, so you can make either one again later. Without `--out`, the sheet goes to standard
output.

    tmp/main --level hard --seed 3 > sheet.svg
    tmp/main --level hard --seed 3 --key key.svg > /dev/null

Hidden objects are still in the file, so someone who opens a sheet in an editor can uncover them.

## Make and print a class set

`--count` makes from 1 to 100 numbered puzzles. The first command here makes thirty easy ones on Letter
paper, and the second makes ten of each level on A4:

    tmp/main --level easy --count 30 --paper letter --out class.html --key keys.html
    tmp/main --level mixed --count 30 --out class.html --key keys.html

Open class.html in a browser and print it with the default settings. Each sheet takes one side, and has
its number and a line for a name. On A4, that line is about 5 mm from the bottom edge, which some
printers can't reach. Print keys.html in the same way. It opens with a list of all the answers, and
then has each key. Each file is complete in itself, and class.html has no answers in it.

No two puzzles in a set have the same answer, and none is solved by moving one photo. Seeds are tried
upward, and one that would break either rule is passed over. So sets from nearby seeds share most of
their puzzles: easy sets from seeds 1 and 2 share 29 of 30. Leave out `--seed` for a fresh set.

To get a set again, give the same level and count, and the seed at the foot of puzzle 1. To get one of
its puzzles again, give that puzzle's own level and seed without `--count`.

`--list` prints just the answers, with a line such as `4 easy 5 DACEB` for each puzzle's number, level,
seed and answer. It can't go with `--out`, `--key`, `--paper` or `--outline`. Both it and
`--level mixed` need `--count`.

    tmp/main --level easy --count 30 --seed 1 --list

A single puzzle is always SVG and a set is always HTML, whatever you call the files. A browser won't
open HTML under a name ending in `.svg`, so with `--count` such a name is refused as a wrong option,
in any mix of capitals. Only the name as you typed it is looked at.

## Make pages for a photocopier

`--outline` draws the sheets, the keys and the list as black lines on white, with no color or gray,
like pages of a coloring book. It works at every level and on either paper.

    tmp/main --outline --out sheet.svg --key key.svg
    tmp/main --outline --level easy --count 30 --out class.html --key keys.html

The puzzles, the words and where things lie are the same as in color, so a key in color fits a sheet in
outlines. Each measure of lemonade is a band with bubbles in it, unlike the rest of the jug.

## When something goes wrong

The program exits with 2 for a wrong option. That includes a `--key` that names the sheet's own file,
though in that one case the sheet is still saved.

It exits with 1 if it can't write a file, as with a missing folder or a full disk, and the message
names that file. Both files are then left as they were, or still absent, and nothing is printed. The
old files are kept until both new ones are written, so the disk needs room for all four. This
protection has limits:

- What has gone down a pipe or to a device can't be taken back. So a key that's sent to one follows
  the sheet, which is already saved or printed if the key then fails. /dev/stdout, /dev/stderr and
  /dev/fd/N count as devices, even if the shell sends them to a file.
- With `> sheet.svg`, the shell empties that file before the program starts. Use `--out` to keep it.
- An interrupted run, two runs at once, or a failure in the last step of putting the files in place
  may leave a sheet and a key that don't match. They match if they have the same level and seed at the
  foot. In a set, compare each sheet with the key that has its number.
- An interrupted run may also leave hidden files whose names end in `.saving~`, which you can delete.

## What's proved, and what's only tested

`stet prove` checks the proofs, and `stet test --scripts` runs the tests.

The proofs are about a plan of the scene, in which a count is a number, and guests and the changing
part of each object are rectangles. The program stages parties at random, and keeps the first plan that
passes its checks. These rules are **checked for every puzzle**, and it's proved that none can be made
without passing them:

- It has as many photos and objects as the table says, with candles, a cake and a scarf among them.
- No change runs backward, in view or out of it, and each object is seen to change.
- Each photo is linked to the next by an object that has changed, and is in full view in both.
- Every photo hides an object, and leaves none half hidden.
- The order of the photos on the sheet isn't the answer or its reverse.

These are **proved**:

- For a reader who counts what's in view and follows the legend's counts, the key's order fits, and no
  other does. Each count is from 1 to 6.
- One object is enough on the easy level. Any two on medium, or three on hard, fit a wrong order too.
- A set has as many puzzles as were asked for, at the right levels, and each is the one that its level
  and seed give alone. No two have the same answer, and none is solved by moving one photo.
- A puzzle or a set depends on no clock, file or chance but the seed. The code that draws the sheets,
  the keys and the list is handed the same puzzles, and is told to use outlines just when you ask.

No proof is about what's drawn, printed or saved. The rest is **only tested**:

- The pages match the plan, their words are true, and only the objects tell the time.
- The pages can be read and solved, and print whole on one side. Chromium draws and prints a sample,
  and those tests are skipped if it's missing. No other browser, and no real printer or photocopier,
  was tried.
- Pages in outlines are black and white, and show the same things in the same places.
- The search finds a puzzle or a set, and a set starts from `--seed` and passes over no seed that it
  could use. The proofs would let the search for a puzzle give up, and that for a set go on forever.
- A level and a seed keep their puzzle when the program changes, and pages keep their bytes.
- Options are read rightly, the exit codes are right, each page is saved whole where you asked, and a
  failed save leaves both files as they were.
