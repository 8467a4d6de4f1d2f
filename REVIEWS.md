# Reviews

## 2027-01-08, after Mirror (ed7544d)

Places are in meters east and south of the land's northwest corner. Each case starts on bare desert.

I drove the built site in Chromium, by mouse, keys and touch, and tried:

- The Mirror ticket's cases 1 to 6, and that M waters nothing afresh. All were right.
- 1,175 random moves of every tool that paints, most with Mirror on, at the middle and in two
  corners. Mirrored sides always matched. I measured the 27,000 fields that were drawn, and found no
  overlap, wet road, wrong color or lost circle, nor a short arm where a longer one plainly had room.
- Undo to the start, reloads, a second tab, a frozen tab, Back, storage that's full or turned off, a
  sixth earlier painting, Save, painting while zoomed, and a phone. No work was lost without warning.
- The whole land at 150 m, 3,700 pieces of road, and 6,800 planted circles with five such paintings
  set aside. Nothing took over 5 s.

### Bugs

1. **A mirrored Eraser leaves matching roads unmatched.**
   - Input: with Mirror off, lay one straight road from (1000, 2000) to (11000, 2000). Turn Mirror
     on, and make a 200 m dab of the Eraser at (2370, 2000).
   - Right: two gaps that are each other's mirror image. The road was the same on both sides, and the
     ticket says that sides which match must "still match after any click or drag" (README's rule 5).
   - Seen: the west gap is 588 m, from x = 2176 to 2764. The east one is 294 m, from 9529 to 9823.
   - That needs the dab in just that place. This doesn't: with Mirror off, lay roads along y = 3000
     from x = 1000 to 3000, from 11000 to 10000, and from 10000 to 9000. A mirrored 200 m dab at
     (1900, 3000) leaves a west gap from 1571 to 2142, but an east gap whose twin is 1750 to 2250.
   - README.md allows for this, by saying that roads match only "piece for piece". The ticket makes no
     such exception, and a painter can't see the pieces.
2. **Fill, clicked just beside a road, paints one plot and not the patch.** This is minor.
   - Input: lay a road from (10, 4010) straight off the east edge. Fill at (3000, 3955), which is on
     the desert, 15 m clear of the road's edge.
   - Right: the north half is flooded, 19,200 plots, as it is by a click at (3000, 3940). The page
     says "Click a patch to flood it".
   - Seen: one plot is painted, 0.3 ha. No field grows, and nothing is said.

### For the owner to decide

README.md gives the first four as meant, or as limits.

- **Twin circles may face the same way.** With Mirror on, plant a 400 m circle at (3025, 6025), and
  lay roads from x = 2000 to 4000 along y = 5650 and y = 6400. Both twins sweep the 90° that faces
  west, so a face's eyes would look sideways. Should the east twin mirror the tie?
- **With Mirror on, no circle can stand on the middle line,** where a nose would go. A 200 m one at
  (6000, 7500) is refused, since it would "overlap its own twin". Should it be planted once?
- **M does nothing while Shift is held,** so it can't be switched during a straight stroke. Nor does
  Escape, which README.md doesn't say: the stroke is painted when it's let go. Holding M down flips
  Mirror at every repeat of the key.
- **A field may water across a slanting strip of desert that's one plot wide.** With such strips at
  45°, 8.5% of one 300 m slice was bare. In the random paintings the most was 1.4%.
- **Planting can change another planted circle's crop.** Plant a 50 m chile circle at (3025, 3025),
  and four 50 m flax ones that touch it, 100 m to each side. The chile one turns to flax, since
  circles that touch share the plots on their rims. That follows the rules, but may surprise.
- **A damaged painting in hand gives way to Sunrise without a word,** and the next stroke overwrites
  it, with no copy kept. I could only cause that by editing the browser's storage, so that the paint
  was one plot short.
