# Notes

## Rules that must always hold

1. Exactly one order fits what I can see, and it's the one in the key.
2. Nothing runs backward: a candle never grows, and a slice never comes back, even out of sight.
3. The key links each picture to the next by something that has changed, and that I can see whole in
   both. It never circles something that's covered or cropped.
4. Above the easy level, I can't order all the pictures by one object.
5. Every picture hides something, by its edge or by a guest, but never leaves me half of it to count.
   The part of an object that changes is wholly in view or wholly hidden.
6. On paper, read left to right and then down, the sheet's photos are never in the right order or its
   reverse, and the key's always are in the right order.
7. The same level and seed give the same puzzle, so a key that I print later fits my sheet.
8. The legend and the answer boxes show time running the way that it does in the photos.
9. Only the objects in the legend say anything about the time. The guests and the cat don't.
10. What a sheet tells me about its puzzle is true of that puzzle.
11. I can read each photo's letter, and see each circle in the key.

## Other rules

- The sheet's letters read A, B, C and so on, across and down the paper.
- On the easy level, one object orders every photo. Each photo still hides some other object.
- An easy sheet's hint is "One thing is enough to tell you." A second thing may be in every photo too,
  and not be enough. On the other levels the hint is "No one thing will tell you."
- Every party has candles, a cake and a scarf. The other objects are drawn from balloons, lemonade, a
  painting and presents.
- An object has one to six things to count. It may stay the same between two photos, or jump by
  several.
- Each object in the legend can be seen to change between some two photos.
- Where several objects link two photos, the key circles just one of them.
- A seed is a whole number from 0 to 2^64 - 1. One that's picked at random is below a million.
- Existing files are replaced. If `--key` names the file or pipe that the sheet goes to, whether by
  `--out` or by standard output, the sheet is saved, the key isn't, and the exit code is 2.
