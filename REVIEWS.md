# Reviews

## 2027-01-09, at 7e3ff37

**No bug found.**

### What was tried

- A separate solver read 9,077 sheets and their keys from the source of 160 sets: every level, both
  papers, color and outlines, counts at the marking list's page breaks, and seeds that wrap to 0.
  Each had one order, took as many objects as promised, and matched its key's circles and captions and
  its row in both lists. Each set came again from puzzle 1's seed. Outlines had only black and white.
- 24,000 sets of 100 were listed, which covers about every seed below a million on medium and hard.
  None panicked, and the slowest took 0.04 s.
- In Chromium, all seven objects in outline can be counted by eye at each of their six counts. Mixed
  sets of 100 in outlines print on 100 and 103 sides, on either paper.
- In color, 42 runs gave the same bytes as the program from before `--outline`.
- Odd seeds, counts and spellings of options, and options that clash. Saving through links, to pipes,
  to a full or closed output, to a missing folder, and to one file under two names.

### For the owner to decide

These aren't bugs, but they could catch a user out.

- A single A4 page doesn't tell the browser its paper, as sets and Letter pages do. Where the printer
  is set to Letter, `--level hard --seed 5` prints on two sides, with the answer boxes on the second.
  It fits one side of A4. Changing the file would break "byte for byte", but README.md could warn of it.
- The sheet is saved before the key. `--out sheet.svg --key missing/key.svg` replaces the sheet and
  then exits with 1. When six runs saved to the same two names at once, they left one run's sheets and
  another's keys, with no message. The seed at the foot shows the mismatch.
- The layout is only tested in the fonts at hand. With the font changed by hand to the wider DejaVu
  Serif, nothing was cut off a hard sheet, but the name line began under the colon of "Name:".

## 2027-01-09, second review, at b2e88dc

**No bug found.** This one looked where the first didn't, mostly at pixels in place of source.

### What was tried

- A second renderer, librsvg, drew the photos of 600 sheets: 100 seeds at each level, in color and in
  outlines. Taking each object and each counted thing away in turn showed what can really be seen. No
  object had only some of its things in view, and what was in view gave just the key's order.
- In Chromium, all 98 ways that a key can circle an object (each kind and count, circled for the link
  before, after or both), by eye in both styles. No circle or number spoils a count.
- A hard Letter sheet in outlines, cut to pure black and white at 200 dots an inch, as a stand-in for a
  photocopier. In the top half, which was looked at, the legend and the photos can still be counted.
- 300 saves of the largest set, with an interrupt, a terminate or a kill at a random time, and saves
  that hit a limit on file size. A file named by `--out` or `--key` was always wholly old or wholly new.
- Hard links, a loop of links, private files, names that are very long or not UTF-8, closed streams, a
  deleted working folder, an empty environment, and slips such as `-outline`.
- The first letters of 36,000 answers in sets. Neighbors share one no more often than by chance, and
  300 runs at once without `--seed` all gave different puzzles.

No real printer or photocopier was tried, nor any browser but Chromium.

### For the owner to decide

These aren't bugs, but they could catch a user out.

- The file's ending isn't looked at. Adding `--count 30` to a command with `--out sheet.svg` saves HTML
  under that name and exits with 0, and Chromium then shows only an XML error. Renaming it is enough.
- Sets from nearby seeds are nearly the same. A teacher who gives `--level easy --count 30` with
  `--seed 1` for one class and `--seed 2` for the next gets 29 of the same puzzles. That's the rule as
  it was asked for, but README.md could say to leave `--seed` out for a fresh set.
- On A4, a set's name line is 5.2 mm from the bottom edge, so a printer that needs 6 mm would lose it.
  Only Letter is promised 6 mm, and it has 7.6.
- `--key k.svg | cat > k.svg` exits with 0 and leaves just the key. The program can't see where a pipe
  leads, so its check for the sheet's own file doesn't help there.
- Ctrl-C during a save leaves a hidden file such as `.class.html.a49fa06ec17f756e.saving~`. If it comes
  while the keys are being saved, the new sheets are left beside the old keys.
