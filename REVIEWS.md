# Reviews

## 2027-01-09, at 7e3ff37

**No bug found.**

### What was tried

- A separate solver read 9,077 sheets and their keys from the source of 160 sets: every level, both
  papers, color and outlines, counts at the marking list's page breaks, and seeds that wrap to 0.
  Each had one order, took as many objects as promised, and matched its key's circles and captions and
  its row in both lists. Each set came again from puzzle 1's seed. Outlines had only black and white.
- 24,000 sets of 100 were listed, which covers about every seed below a million on medium and hard.
  None panicked, and the slowest took 0.04 s.
- In Chromium, all seven objects in outline can be counted by eye at each of their six counts. Mixed
  sets of 100 in outlines print on 100 and 103 sides, on either paper.
- In color, 42 runs gave the same bytes as the program from before `--outline`.
- Odd seeds, counts and spellings of options, and options that clash. Saving through links, to pipes,
  to a full or closed output, to a missing folder, and to one file under two names.

### For the owner to decide

These aren't bugs, but they could catch a user out.

- A single A4 page doesn't tell the browser its paper, as sets and Letter pages do. Where the printer
  is set to Letter, `--level hard --seed 5` prints on two sides, with the answer boxes on the second.
  It fits one side of A4. Changing the file would break "byte for byte", but README.md could warn of it.
- The sheet is saved before the key. `--out sheet.svg --key missing/key.svg` replaces the sheet and
  then exits with 1. When six runs saved to the same two names at once, they left one run's sheets and
  another's keys, with no message. The seed at the foot shows the mismatch.
- The layout is only tested in the fonts at hand. With the font changed by hand to the wider DejaVu
  Serif, nothing was cut off a hard sheet, but the name line began under the colon of "Name:".
