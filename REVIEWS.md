# Reviews

## 2027-01-08, after Mirror (ed7544d)

Places are in meters east and south of the land's northwest corner. Each case starts on bare desert.

I drove the built site in Chromium, by mouse, keys and touch, and tried:

- The Mirror ticket's cases 1 to 6, and that M waters nothing afresh. All were right.
- 1,175 random moves of every tool that paints, most with Mirror on, at the middle and in two
  corners. Mirrored sides always matched. I measured the 27,000 fields that were drawn, and found no
  overlap, wet road, wrong color or lost circle, nor a short arm where a longer one plainly had room.
- Undo to the start, reloads, a second tab, a frozen tab, Back, storage that's full or turned off, a
  sixth earlier painting, Save, painting while zoomed, and a phone. No work was lost without warning.
- The whole land at 150 m, 3,700 pieces of road, and 6,800 planted circles with five such paintings
  set aside. Nothing took over 5 s.

### Bugs

1. **A mirrored Eraser leaves matching roads unmatched.**
   - Input: with Mirror off, lay one straight road from (1000, 2000) to (11000, 2000). Turn Mirror
     on, and make a 200 m dab of the Eraser at (2370, 2000).
   - Right: two gaps that are each other's mirror image. The road was the same on both sides, and the
     ticket says that sides which match must "still match after any click or drag" (README's rule 5).
   - Seen: the west gap is 588 m, from x = 2176 to 2764. The east one is 294 m, from 9529 to 9823.
   - That needs the dab in just that place. This doesn't: with Mirror off, lay roads along y = 3000
     from x = 1000 to 3000, from 11000 to 10000, and from 10000 to 9000. A mirrored 200 m dab at
     (1900, 3000) leaves a west gap from 1571 to 2142, but an east gap whose twin is 1750 to 2250.
   - README.md allows for this, by saying that roads match only "piece for piece". The ticket makes no
     such exception, and a painter can't see the pieces.
2. **Fill, clicked just beside a road, paints one plot and not the patch.** This is minor.
   - Input: lay a road from (10, 4010) straight off the east edge. Fill at (3000, 3955), which is on
     the desert, 15 m clear of the road's edge.
   - Right: the north half is flooded, 19,200 plots, as it is by a click at (3000, 3940). The page
     says "Click a patch to flood it".
   - Seen: one plot is painted, 0.3 ha. No field grows, and nothing is said.

### For the owner to decide

README.md gives the first four as meant, or as limits.

- **Twin circles may face the same way.** With Mirror on, plant a 400 m circle at (3025, 6025), and
  lay roads from x = 2000 to 4000 along y = 5650 and y = 6400. Both twins sweep the 90° that faces
  west, so a face's eyes would look sideways. Should the east twin mirror the tie?
- **With Mirror on, no circle can stand on the middle line,** where a nose would go. A 200 m one at
  (6000, 7500) is refused, since it would "overlap its own twin". Should it be planted once?
- **M does nothing while Shift is held,** so it can't be switched during a straight stroke. Nor does
  Escape, which README.md doesn't say: the stroke is painted when it's let go. Holding M down flips
  Mirror at every repeat of the key.
- **A field may water across a slanting strip of desert that's one plot wide.** With such strips at
  45°, 8.5% of one 300 m slice was bare. In the random paintings the most was 1.4%.
- **Planting can change another planted circle's crop.** Plant a 50 m chile circle at (3025, 3025),
  and four 50 m flax ones that touch it, 100 m to each side. The chile one turns to flax, since
  circles that touch share the plots on their rims. That follows the rules, but may surprise.
- **A damaged painting in hand gives way to Sunrise without a word,** and the next stroke overwrites
  it, with no copy kept. I could only cause that by editing the browser's storage, so that the paint
  was one plot short.

## 2027-01-08, a second look (c0020b1)

The code is as it was for the review above, so its two bugs are still open. I drove the built site in
Chromium, with phones emulated, and tried what that review doesn't list. These were right:

- All four examples under all eight settings, 22,600 fields measured from the SVG. There was no
  overlap, wet road or wrong color. The pivots, the watered area and the length of the shortest
  tracks agreed with my own sums. So did Look, zoomed in, at 118 spots. The tables sort.
- 205 changes, then Undo and Redo to both ends. Forty quick dabs on a painting that's slow to plan.
  A worker or Wasm file that won't load. The saved picture, opened by itself.
- The keys with Caps Lock, after Clear, and with the focus on a slider, a switch, the menu or a
  dialog. A pen, a right click during a drag, letting go outside the window, and selected text.

### Bugs

1. **After one failed save, a tab wipes out what's painted in another, without asking.** It's rare,
   since storage has to have been full, but the work is gone for good.
   - Input: in tab A, on bare desert, dab flax at (2000, 3000). Fill the site's storage with other
     keys, and dab at (8000, 3000). A says that it couldn't save. Remove those keys. Open tab B, and
     dab chile at (5000, 6000), which is saved. Go back to A, and press Clear.
   - Right: the painting with the chile is set aside, or the page asks. README.md says that a
     painting which Clear replaces is in the list "unless you agree to lose it". Without the failed
     save, it is.
   - Seen: A never shows the chile. Clear asks nothing, both tabs go bare, and only A's flax is
     listed. B's Undo is disabled, and A's brings back only the flax. No stored key has the chile.
   - Undo in A, in place of Clear, loses it too, though README.md says that Undo forgets its changes
     when you "change the painting in another tab". So does a stroke in A. A's warning speaks only
     of its own changes, and B gives none.
2. **On a phone held sideways, the land can fill the screen, and then the page can't be scrolled.**
   - Input: open the page at 740 by 360 pixels, with touch. Flick up from the header, to see the
     rest of the land or reach the tools. Mine stopped 181 pixels down. Swipe again.
   - Right: the tools and Undo can still be reached. The page is meant to work on a phone.
   - Seen: the land is 481 pixels high, and hides every control. Each swipe, up or down, paints a
     stripe over the picture and scrolls nothing. So do two fingers, and so does a swipe in the
     10-pixel margin at either side. Three swipes painted 371 ha of Sunrise's desert. A reload comes
     back to the same place, and the stripes can then no longer be undone. Turning the phone upright
     gets out.
   - It's the same at 800 by 360 and 740 by 280. At 844 by 310 there's room to scroll beside the land.

### For the owner to decide

- **Should small movements count when zoomed in?** Zoomed right in, with a 200 m brush, press at
  (6000, 4000) and rub 140 m to each side, which is 100 pixels in all. That paints the 12 plots of
  one dab, where a single pass paints 36. A loop of road 140 m across lays nothing. README.md says
  that strokes are smoothed, but not by how much.
- **Should a pinch paint?** With Brush in hand it doesn't zoom, and the first finger leaves a stroke.
- **Should Save wait for the last stroke?** Pressed while the stroke is still wet, it gives a
  picture without it, and says nothing. On full land with 960 pieces of road, that's for 2.6 s.
- **Is a very long drag of circles quick enough?** By the end of one that plants about 4,800 of 50 m,
  with Mirror on, each move of the pointer takes 250 ms. The other tools stay under 30 ms.
- **Do these screens and keyboards matter?** At 320 pixels wide the page is 351, which cuts off
  Winter and the land's east edge. In forced colors, only the chosen crop's swatch shows. `]` does
  nothing where it's typed with AltGr or Option, nor does the R key on a Russian layout.
