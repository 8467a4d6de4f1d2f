# Painting with Irrigation Circles

Paint in crop colors on 12 by 8 km of desert. The page packs your strokes with center pivots, links
them with service tracks, and has their arms water the picture into view. Then it ripens through the
seasons.

    stet run --watch    # serves it at http://127.0.0.1:8080
    stet prove          # proves the claims
    stet test           # runs the tests, some of them in Chromium
    stet release        # writes the site to site/dist

It's HTML and SVG, written in Stet. Stet's pages are experimental, and this one has been tried only
in Chromium.

## Using it

- Pick a crop and drag the **Brush**, or **Fill** a patch. Lay a **Road**, and the fields make way.
  Shift draws straight lines, and the **Eraser** takes out crops and roads.
- **Circle** plants a round field by hand, which stays put whatever you paint round it. Drag for a
  string of them.
- Turn on **Mirror**, or press `M`, to paint both sides of the land at once.
- **Look** zooms and pans, and tells of the field that you point at.
- A shorter **Longest arm** gives a finer picture. Turn off **Stop at color edges** to let circles
  span colors.
- A year takes a minute. You can skip to a season, **Pause**, or **Water again**.
- **Save** downloads the whole map as it looks now, as SVG. The painting is also kept in your
  browser.
- **Clear** and the **Examples** set aside the painting that they replace. The Examples menu lists
  the last five under "Your earlier paintings", and brings back the one that you choose.
- Undo can take back the last 200 changes, including **Clear** or an example. It forgets them when
  you reload, or when this tab takes up a change from another.
- In any window of at least 320 by 280, the whole land fits on the screen, and nothing is cut off at
  the side. A swipe on the land paints, so there's always a band of 44 pixels or more to scroll by,
  beside it or else above or below it.
- Press `?` for the keys. You can paint with the arrows and Space, and point with them in Look. A
  zoomed view follows the brush, and between strokes the arrows move it more finely there.

## The rules

1. Watered areas never overlap or cross a drawn road.
2. Arms come only in the listed lengths, and a shorter one is used only when no longer one fits at
   that center.
3. Each field takes the color most painted beneath it.
4. A planted circle keeps its center and its length until you erase it, undo it, replace the
   painting, or lay a road that leaves it no opening of its least sweep.
5. With Mirror on, two sides that match in paint, roads and planted circles still match after any
   click or drag on the land.

The brief leaves some things open, and this is how they were decided.

- Paint is kept on a grid of 50 m plots, and a pivot stands in the middle of one. Later paint hides
  earlier paint. The paint beneath a field is measured at spots about 5 m apart, and a tie goes to
  the crop that's first in the palette. The season, and a little variety between fields, then shade
  that color.
- A stroke of the Brush or the Eraser covers the plots whose middles it passes over, and also the
  plot where it begins and the eight round that one. So a dab on open desert has room for a field.
- The lengths are 400, 300, 200, 150, 100 and 50 m. Packed fields use none above the chosen longest.
- An *opening* is an unbroken sweep, in steps of about 15°, that roads and the paint's edges leave
  an arm, taken as wide as it goes. A center may have several.
- An arm *fits* if any of its openings meets no other field, and is at least 90° (400 and 300 m),
  180° (200 and 150 m) or a full turn (100 and 50 m). It takes the widest of those. Of two as wide,
  it takes the one that starts sooner, clockwise from the east.
- A neighbor never shortens an opening, because slices belong along edges. A center has one field at
  most.
- The paint's edges are found by looking under the arm every 50 m, at each step of its sweep. So no
  arm reaches across a strip that would stop it, but a speck, or a slanting strip that's only a plot
  wide, can slip between the spots that are looked at.
- So a field may water a speck of bare desert, or of another color. That's meant, since a whole
  circle looks better than one cut down by a speck. The most that has been seen is 17% of a field.
- Roads are 80 m wide. Circles may touch. The checks for slices and roads err on the dry side, by
  up to 15 m. They treat each 15° of a field as a triangle, which reaches up to 8 m past its rim.
- The Eraser takes out just the stretch of road whose center line passes under it, to within 10 m.
  That unplants no circle. Where rounding a cut would cost one any of its sweep, the cut moves
  a few meters instead.
- Fill goes by the spot that's clicked. Clear of the road, it floods the patch on its own side. On
  the road, it floods nothing, and the page says why. A flood spreads from plot to plot, and stops
  at one whose middle is on a road. From a click in such a plot, it first follows the clear ground
  to the nearest open plot, or to the ends of a narrow strip that has none.
- Service tracks aren't roads, and may cross both fields and roads. They're drawn as brown dirt,
  and narrower where they're 200 m or less, so as not to hide small fields.
- In spring a field is thin rows with soil between them, and they fill in through summer.

### Planted circles

- With Circle in hand, a choice of the six lengths replaces Brush width. It starts at 200 m, and
  `[` and `]` step through it. Picking a crop keeps the tool.
- A click plants a circle at the middle of the plot under the pointer. *Its plots* are those whose
  middles are inside or on its whole rim, and they're all painted, even where a road cuts it.
- A drag plants one at each plot where it isn't refused, in order along the stroke, and is one
  change for Undo. The stroke is smoothed as a brush's is, and doesn't count a plot that it only
  touches at a corner. By keyboard, Space puts the tool down, and plants when it lifts it.
- A circle is refused if it would reach off the land, overlap another planted circle, or have no
  opening of its least sweep. For the first two it counts as whole, and touching is allowed. A click
  or a drag that plants nothing changes nothing, and gives each reason that it met.
- An outline shows what would be planted. Where nothing would, it's red and crossed out.
- A planted circle is a painted area of its own, and its rim is its arm's only paint edge. So other
  colors never cut it, no longer arm fits there, and neither setting affects it.
- Roads cut it like any field, and it takes its widest opening, with the usual tie. A new road that
  leaves it none of its least sweep unplants it, and the page says so.
- Brush and Fill can change its crop, but never its shape. The Eraser unplants it by erasing any of
  its plots. The paint that an unplanted circle leaves is packed as usual.
- Planted circles are built first. To the packed fields they're ordinary neighbors, and their paint
  is ordinary paint. They're watered, linked, counted and saved like the rest, and the table of arms
  includes a planted length that's above the longest.
- There's no limit on how many are planted. With the land full of 50 m ones, about 9,400, a change
  takes a few seconds to show.
- They're part of the painting, so two paintings that differ only in them are different. The order
  that they were planted in doesn't count. A painting kept before there were any has none, and one
  whose circles break these rules is damaged.
- Look says "Planted by hand". Their whole rims are marked while Circle or Eraser is in hand, but
  never in the saved picture.

### Mirror

- While it's on, what Brush, Circle, Fill, Road or Eraser does is also done at its *twin*, which is
  as far from the east edge as it is from the west. A drag may cross the middle.
- A stroke and its twin are one change for Undo, with one message at most. The switch counts as it
  stands when the stroke is let go. Fill floods as it's pressed.
- A circle and its twin are planted together or not at all. So a circle is also refused if it would
  overlap its own twin, or if its twin would be refused, and the page says which. A drag tries each
  pair in order, and passes over the twins that it has planted.
- After that they're two ordinary planted circles. Each goes by its own plots and roads, and by the
  usual tie, so twins with two openings as wide may not face each other.
- Fill floods from the spot that's clicked and from its twin, each to its own edges. If only one is
  on a road, the other is still flooded.
- Two sides' roads *match* if their center lines do on the land, to within 3 m, however they were
  drawn. Where that difference alone would part the sides, the east side's roads become the exact
  twins of the west's, and Fill floods the mirror image of the patch that's clicked.
- A road that runs down the middle is its own twin, and is laid once.
- A thin dashed line marks the middle. The brush's ring, the circle's outline and the stroke in hand
  show on both sides, but Look points at one place. None of these is in the saved picture.
- It's off whenever the page opens, and belongs to one tab. It isn't part of the painting, so
  switching it changes nothing on the map, and Undo doesn't switch it. Like the other letter keys,
  `M` does nothing while Shift is held.
- Fields are laid out as ever, so the two sides' packed fields needn't match.

### Earlier paintings

Unless you agree to lose it, a painting of yours that Clear or the menu replaces is in the list,
exactly as you left it, with its roads and planted circles, until newer ones push it out.

- Bare desert and an unchanged example aren't set aside.
- The list is newest first, outlasts a reload, and is the same in every tab. While it's empty, it
  isn't shown. Each painting has a small picture, and is named for the crop that it has most of.
  Under that are its area, and how many circles are planted in it, if any are.
- Choosing one is a change that Undo can take back, and sets aside the painting in hand. The chosen
  one stays in the list, where later strokes don't alter it. The settings stay as they are. Choosing
  the painting that's already in hand changes nothing.
- No painting is listed twice. Setting it aside again moves it to the top.
- The list holds five. A sixth pushes out the oldest, but never the one that's being brought back.
- If the browser won't keep the painting, the page says so and asks before replacing it. Cancel
  changes nothing. A painting that's already listed is replaced without asking, even if there's no
  room to move it to the top.
- A damaged entry is left out, and costs neither the others nor the painting in hand.

A painting that one tab has saved is never lost through another tab's failed save.

- A tab that couldn't save says so. It keeps its changes and its Undo, and doesn't follow the other
  tabs until it has saved. It tries again at its next change.
- Before a tab saves over a painting that it hasn't had in hand, it sets that one aside, as Clear
  would. After Clear or the menu, that's listed above the tab's own.
- If there's no room for that, the other tab's painting stays stored, and this tab says that it
  couldn't save.

### Limits

- A stroke keeps a point about every 150 m, however far you've zoomed in. So a smaller rub paints no
  more than a dab, and a smaller loop of road lays nothing.
- A 200 m dab in a plot on the land's edge may grow nothing.
- A road that only touches the west edge from outside is laid, and its like on the east edge isn't.
- Where evening out the roads after the Eraser would unplant a circle, the circle wins over rule 5.
- Only Look zooms. With another tool in hand, a pinch's first finger paints.
- Save doesn't wait for a stroke that's still wet, and the picture is then without it.
- Toward the end of a drag that plants thousands of circles, each move of the pointer can take a
  quarter of a second.
- Circles that touch share the plots on their rims, so planting one can change another's crop.
- With Mirror on, no circle can stand on the middle line, since it would overlap its own twin.
- Escape does nothing while Shift is held. Holding `M` down flips Mirror at each repeat of the key.
- The keys go by the letter that's typed, so the letter keys do nothing on a layout such as Russian.
  Nor does `]` where it's typed with AltGr or Option.
- In forced colors, only the chosen crop's swatch shows.
- A damaged painting in hand gives way to Sunrise without a word, and the next change replaces it.

## What's proved, and what's tested

The map draws a `Scene` (site/src/scene.stet), whose pivots are proved to water exactly the fields
that were planned. For every scene that the code can make, it's proved that:

- No spot, taken to the whole meter, is in two fields, or in a field and on a road. No two fields
  have the same center.
- Each of the painting's planted circles is a field, with its center and its length, whatever the
  paint and the settings are. It has the widest sweep that the check for roads leaves it, with the
  usual tie, and that's its least sweep or more. They come first, and no other field counts as
  planted.
- Every packed arm has a listed length, and turns through the whole of one opening, which is its
  least sweep or more. That goes by the paint's edges and the check for roads, as given above.
- No longer listed arm fits in any of its openings at a packed field's center, and the field's own
  arm fits in none that's wider, or as wide and sooner. That's so even counting only the fields
  built before it.
- The checks can't refuse an arm that has room. A neighbor is out of the way if the two circles
  don't overlap, or if either is a slice and none of its triangles touches the other's. A road is
  out of the way if its edge is 7 m from every triangle. Nearer than that, the proof lets the check
  go either way, so long as the road stays dry.
- No crop is painted on more of the measured spots beneath a field than its own, and none that's
  earlier in the palette is painted on as many.

The proofs stop short in three places. They're about calls that return, so it isn't proved that the
code never panics or overflows. They'd hold of a farm with no packed fields, so they don't say that
the paint gets packed. And they say nothing of the SVG. That planted circles are apart and have
openings is checked on every call that lays out a farm, and a saved painting is checked as it's
read. That the Eraser leaves a circle its opening is checked for each cut that it makes. Nothing
else relies on a check at run time.

Of planting (site/src/circle.stet and painting.stet), it's proved that:

- With Mirror off, a circle is refused just when it would reach off the land, overlap another or
  have no opening, and then the painting is unchanged. Otherwise just its plots are painted.
- With Mirror on, a circle and its twin are both planted, or else the painting is unchanged. They're
  refused just when either would be, or they'd overlap each other.
- No stroke leaves a circle off the land, over a different one, or with no opening.
- Brush, Circle and Fill never unplant a circle, and only Circle plants one.
- A road unplants just those that are left no opening, and the Eraser just those that are left with
  a bare plot.

Of Mirror (site/src/proofs/symmetry.stet and painting.stet), part of rule 5 is proved:

- Sides that match still do after a mirrored stroke of Brush, Circle or Eraser, or a mirrored Fill.
- After a mirrored Road, their paint and roads still match.

There, circles match if they have twin centers and the same length, whichever way they face. Roads
match if each piece has a twin that runs the same way, as when they were laid with Mirror on. Roads
that were drawn alike by hand needn't match so, and for those rule 5 is only tested.

The proofs of planting and Mirror don't say that a stroke does what you drew. It's only tested that
a click or a drag paints, lays or plants where you made it and at its twin, and that the painting is
then stored and read back unchanged.

Of the earlier paintings (site/src/shelf.stet), it's proved that none is listed twice, and that
setting one aside pushes out another only when the list is full. The one that goes is the oldest,
apart from the one that's being brought back. That a painting really was kept is checked on every
call, by reading it back from the browser before it's replaced.

These are only tested:

- **Packing.** The longest arms go in first, no room is left over, and no packed field reaches more
  than 75 m past its paint. The 15 m is measured for every arm, against every other and against
  roads.
- **Planting.** Which plots a drag crosses, the outline, the marks and the messages, and that
  circles outlast Undo, a reload and other tabs. Drawn strokes of every kind are held to a slow
  model.
- **The Eraser and Fill.** What's left of a road is measured against the stroke, at any slant and
  between rows of circles. A click beside a road is compared with one far from it. The plots that a
  stroke covers are held to a slow model, and a dab is tried at every meter of a plot.
- **Mirror.** Rule 5 for the circles that a road unplants, and for roads that were drawn alike by
  hand. What a mirrored stroke or Fill paints, lays and erases is held to a slow model,
  on sides that differ too. The switch, its key, the dashed line and the previews are read back.
- **The colors.** Measured by area, no crop covers 3% more of a field than its own.
- **The drawing.** The outline of every arm and sweep is read back and measured. So is the whole map
  of the opening example, as it's watered: nothing in a field shows outside it or ahead of its arm,
  the road is 80 m wide and over no field, and each field looks most like its own crop in every
  season. These allow 2 m for rounding, and leave out the 7 m line round each field.
- **The looks.** From spring to autumn, a field that's blurred together with its soil is nearest to
  its own paint. The tracks' color and width are read back, and so are the tables' rows on a phone.
- **The fit.** The land, its band and the controls are measured in 60 windows, with a touch screen
  and without. On five phones, swipes get to the tools and back.
- **The saved picture** is well-formed XML, with all the map's layers.
- **The earlier paintings,** on the page: that Clear and the menu set the painting aside or ask,
  which paintings count as your own, the order of the list, its pictures, other tabs and damage.
- **Failed saves.** Three tabs are held to a model of what's stored, set aside and in hand, as the
  room comes and goes.
- That the page plans from the painting and the settings in hand, that the tracks are the shortest
  that join center to center, how strokes become paint and roads, the keys, Undo, keeping the
  painting, the seasons and the figures.

## Finding your way

All the code is in site/src.

| Part | Files |
|-|-|
| The rules | farm, scene, circle, survey, sector, majority, geometry |
| Only for the proofs | Everything in proofs/ |
| Laying out | planner, tracks and layout, which run as Wasm in a worker |
| The painting | land, crop, painting, patch, eraser, steps, mirror, matching, samples, saved, shelf |
| Working out what to draw | shapes, watering, seasons, shades, figures, sight |
| State | studio, earlier, settings, farmland, clock |
| The page | app, easel, outlines, map, desert, irrigation, toolbox, examples, timebar, almanac, commands, snapshot |
| The tests' helpers | helpers and visitor, and protractor, tracing, tags and picture, which measure the drawing |

Of Stet's parts, it uses the look, icons, data_table, zoomable, undo, menus, dialog, toasts,
tooltips and shortcuts.
