# Notes

## Open questions about the spec

- The spec says that "no single object tells the whole story", but asks for that only "above the
  easiest level". Here an easy puzzle always has one object that orders every picture. Each of its
  pictures still hides some other object.
- The spec doesn't say whether a half-hidden object counts toward "no single object is enough". A
  reader might peek at it, or miscount it. So the question never comes up: the part of an object that
  changes is either wholly in view or wholly out of it.

## Rules that must always hold

1. Exactly one order fits what I can see, and it's the one in the key.
2. Nothing runs backward: a candle never grows, and a slice never comes back, even out of sight.
3. The key links each picture to the next by something that has changed, and that I can see whole in
   both. It never circles something that's covered or cropped.
4. Above the easy level, I can't order all the pictures by one object.
5. Every picture hides something, by its edge or by a guest, but never leaves me half of it to count.
6. The sheet is shuffled: it's never laid out in the right order, or in the reverse of it.
7. The same level and number give the same puzzle, so a key that I print later fits my sheet.
