# Notes

## Rules that must always hold

1. Exactly one order fits what I can see, and it's the one in the key.
2. Nothing runs backward: a candle never grows, and a slice never comes back, even out of sight.
3. The key links each picture to the next by something that has changed, and that I can see whole in
   both. It never circles something that's covered or cropped.
4. Above the easy level, I can't order all the pictures by one object.
5. Every picture hides something, by its edge or by a guest, but never leaves me half of it to count.
   The part of an object that changes is wholly in view or wholly hidden.
6. On paper, read left to right and then down, the sheet's photos are never in the right order or its
   reverse, and the key's always are in the right order.
7. The same level and seed give the same puzzle, alone or in a set, so a key that I print later fits
   my sheet.
8. What a sheet tells me about its puzzle is true of that puzzle. Its legend and its answer boxes show
   time running the way that it does in the photos.
9. Only the objects in the legend say anything about the time. The guests and the cat don't.
10. I can count each thing that's in view, read each photo's letter and see each circle in the key. I
    can't see through a guest.
11. No two puzzles in a set have the same answer, and none is solved by moving one photo.
12. A sheet, its key and its row in the list have the same number and are of the same puzzle.
13. The file of a set's sheets holds no answer or key.
14. Printed from a browser with its default settings, each page of a set, and any Letter page, takes
    exactly one side of paper, with nothing cut off and no blank side.
15. With `--outline`, nothing on any page is drawn in a color or a gray. Lettering is black, and
    nothing else is solid black but small details such as eyes.
16. All that holds of a single sheet and key holds in a set, on either paper, and with `--outline`.
    Neither the paper nor `--outline` changes a puzzle or a set's seeds, and `--outline` doesn't change
    the words or where things lie.
17. When a sheet's or key's file can't be written, both files are left as they were, with no stray
    file beside them, and nothing is printed. README.md gives the limits of this.
18. A set is never saved under a name that I typed ending in `.svg`.

## Other rules

### Puzzles

- The sheet's letters read A, B, C and so on, across and down the paper.
- An easy sheet's hint is "One thing is enough to tell you." A second thing may be in every photo too,
  and not be enough. On the other levels the hint is "No one thing will tell you."
- Besides the candles, the cake and the scarf, a party's objects are drawn from balloons, lemonade, a
  painting and presents. No kind is there twice.
- The scarf and the painting gain things to count, and the other objects lose them. A count may
  stay the same between two photos, or jump by several.
- Where several objects link two photos, the key circles just one of them.
- A seed is a whole number from 0 to 2^64 - 1. One that's picked at random is below a million,
  though a set that starts there may count on past it.

### Sets

- Each puzzle takes the first seed after the previous puzzle's that isn't passed over at its own
  level, and 0 follows the largest seed. A single puzzle passes over none.
- A mixed set is a third easy, then a third medium, then a third hard. One left over goes to easy, and
  a second to medium.
- Nothing on a sheet or key moves when it's in a set. "Puzzle 3" goes in the top right corner. The
  name line, which is at least 50 mm long on either paper, goes at the bottom left.
- The marking list has forty rows to a page, and each of its pages is headed "Answers".

### Paper and outlines

- A Letter page has the A4 drawing at 93% of its size: centered, unstretched, and at least 6 mm from
  every edge.
- In outlines, the wallpaper's stripes, the photos' shadows and the rosy cheeks are left out, and the
  legend has a thin frame in place of its tint. The key's numbers are black on white discs, and each
  touches its circle.
- On screen, a set's pages in outlines have a black edge, and no gray around them. That edge isn't
  printed.

### Options and files

- A refused command line writes nothing. A set's name ending in `.svg` is refused before any other
  trouble with the files is looked for.
- Existing files are replaced.
- The key isn't saved if `--key` leads to the file or pipe that the sheet goes to, whether the sheet
  goes there by `--out` or by standard output. The same holds for a set.
- If neither file can be written, the message names just one of them.
- If the sheet is printed to a pipe that closes before it's all sent, the key's file isn't saved,
  there's no message, and the exit code is 141.
