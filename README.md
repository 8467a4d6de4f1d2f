# Painting with Irrigation Circles

This is a web page for anyone who has admired round fields from a plane. You paint a picture in crop
colors on 12 by 8 km of desert, and the page turns it into farmland. It packs your strokes with
*pivots*, which are sprinkler arms that turn round a fixed center, and links them with service
tracks. The arms water the picture into view, and then it ripens through the seasons.

## Running it

The page is HTML and SVG, written in Stet. You need `stet`, and node 22.15 or later. Run this in the
project's top folder, and then open http://127.0.0.1:8080.

    stet run --watch

## Your first picture

The page opens on an example, called Sunrise. These steps paint a smiling face in its place.

1. Click **Clear**, which leaves bare desert.
2. Click **Fill** and **Sunflower**, and then click anywhere on the land. It fills with fields, and
   the figures below it count 549 pivots on 9,600.0 ha.
3. Turn on **Mirror**. A dashed line marks the middle, and what you paint now goes on both sides.
4. Click **Circle** and **Sorghum**, and choose **400 m** under Arm length. Click in the middle of
   the land's upper left quarter, and two dark eyes are planted.
5. Click **Brush** and **Chile**. Drag from below the left eye, down and across to the dashed line,
   and you have a red smile.
6. Click **Look**, and point at an eye. The page says "Sorghum, 50.3 ha. Its 400 m arm turns a full
   circle. Planted by hand."
7. Click **Autumn** to see the crops ripe, and **Save** to download irrigation-circles.svg.

Your painting is kept in your browser, so it's still there when you come back.

There's more to try. Lay a **Road**, and the fields make way for it. The **Eraser** takes out crops
and roads, and holding Shift makes any stroke straight. **Look** also zooms and pans. A shorter
**Longest arm** gives a finer picture, and turning off **Stop at color edges** lets circles span
colors. A year takes a minute, and you can **Pause** it or **Water again**. Press `?` for the keys.

## What's proved, and what's only tested

The compiler proves these for every painting, in the terms of [the rules](#the-rules) below.

- **Fields.** No spot, taken to the whole meter, is in two fields, or in a field and on a road. Each
  packed field has the longest listed arm that fits at its center, in its best opening. Each planted
  circle is a field, with the widest sweep that the roads leave it. No crop is painted on more
  of the spots measured beneath a field than its own.
- **Room.** A neighbor isn't in an arm's way if their circles don't overlap, or if either is a slice
  and their triangles don't touch. Nor is a road whose edge is 7 m from every triangle.
- **Planting.** A circle is refused just when the rules say so, and then nothing changes. With
  Mirror on, both twins are planted or neither is. Only Circle plants one. Only a road that leaves
  it no opening, or an Eraser that bares one of its plots, unplants it.
- **Mirror.** Sides that match *exactly* still do after a mirrored Brush, Circle, Eraser or Fill,
  and their paint and roads still do after a mirrored Road. There, each piece of road has a twin
  that runs the same way, and each circle has a twin of its length, whichever way that faces.
- **Earlier paintings.** None is listed twice. The place that's chosen for a new one pushes out
  another only from a full list, and that's the oldest that isn't being brought back.

The proofs are about calls that return, so they don't rule out a panic or an overflow. Some rules
are checked on every call instead. Laying out a farm checks that the planted circles are apart and
have openings, and a stored painting is checked as it's read. The Eraser checks that each cut spares
the circles, and a painting that's set aside is read back before it's replaced.

These are only tested, many of them against slow models or by measuring what's drawn.

- That the paint gets packed at all, with the longest arms first and no room left over. No packed
  field reaches more than 75 m past its paint, and by area no crop covers 3% more of a field than
  its own.
- That a click or a drag paints, plants, lays, erases or floods where you made it, and at its twin.
- Rule 5 for the circles that a road unplants, and for roads that were drawn alike by hand.
- That the page plans from the painting and the settings in hand, and all that it shows and saves:
  the fields, tracks, seasons, figures and messages, and how it fits the window.
- The keys, Undo, storing a painting, setting one aside, other tabs and failed saves.

## The rules

1. Watered areas never overlap or cross a drawn road.
2. Arms come only in the listed lengths, and a shorter one is used only when no longer one fits at
   that center.
3. Each field takes the color most painted beneath it.
4. A planted circle keeps its center and its length until you erase any of its plots, undo it,
   replace the painting, or lay a road that leaves it no opening of its least sweep.
5. With Mirror on, two sides that match in paint, roads and planted circles still match after any
   click or drag on the land.

The owner's brief, SPEC.md, leaves some things open, and this is how they were decided.

### Paint and roads

- Paint is kept on a grid of 50 m *plots*, and later paint hides earlier paint.
- A stroke of the Brush or the Eraser covers the plots whose middles it passes over, and also the
  plot where it begins and the eight round that one. So a dab on open desert has room for a field.
- Roads are 80 m wide. The Eraser takes out just the stretch whose center line passes under it, to
  within 10 m. That unplants no circle. Where rounding a cut would cost one any of its sweep, the
  cut moves a few meters instead.
- Fill goes by the spot that's clicked. Clear of the road, it floods the patch on its own side. On
  the road, it floods nothing, and the page says why. A flood spreads from plot to plot, and stops
  at one whose middle is on a road. From a click in such a plot, it first follows the clear ground
  to the nearest open plot, or to the ends of a narrow strip that has none.

### Fields

- A pivot stands in the middle of a plot, and a center has one field at most. Circles may touch.
- The lengths are 400, 300, 200, 150, 100 and 50 m. Packed fields use none above the chosen longest.
- An *opening* is an unbroken sweep, in steps of about 15°, that roads and the paint's edges leave
  an arm, taken as wide as it goes. A center may have several. A neighbor never shortens one,
  because slices belong along edges.
- An arm's *least sweep* is 90° (400 and 300 m), 180° (200 and 150 m) or a full turn (100 and 50 m).
  It *fits* if any of its openings is at least that wide and meets no other field. It takes the
  widest of those, and of two as wide, the one that starts sooner, clockwise from the east.
- The paint's edges are found by looking under the arm every 50 m, at each step of its sweep. So no
  arm reaches across a strip that would stop it. But it may water a speck of desert or of another
  color, or a slanting strip that's only a plot wide. That's meant, since a whole circle looks
  better than one cut down by a speck. The most bare desert that has been seen is 17% of a field.
- The checks for slices and roads treat each 15° of a field as a triangle, which reaches up to 8 m
  past its rim. They err on the dry side, by up to 15 m.
- The paint beneath a field is measured at spots about 5 m apart, and a tie goes to the crop that's
  first in the palette. The season, and a little variety between fields, then shade that color. In
  spring a field is thin rows with soil between them, and they fill in through summer.
- Service tracks aren't roads, and may cross both fields and roads. They're drawn as brown dirt, and
  narrower where they're 200 m or less, so as not to hide small fields.

### Planted circles

- With Circle in hand, a choice of the six lengths replaces Brush width. It starts at 200 m. Picking
  a crop keeps the tool.
- A click plants a circle at the middle of the plot under the pointer. *Its plots* are those whose
  middles are inside or on its whole rim, and they're all painted, even where a road cuts it.
- A drag plants one at each plot where it isn't refused, in order along the stroke, and is one
  change for Undo. The stroke is smoothed as a brush's is, and doesn't count a plot that it only
  touches at a corner. Any number may be planted.
- A circle is refused if it would reach off the land, overlap another planted circle, or have no
  opening of its least sweep. For the first two it counts as whole, and touching is allowed. A click
  or a drag that plants nothing changes nothing, and gives each reason that it met.
- An outline shows what would be planted. Where nothing would, it's red and crossed out. The whole
  rims of planted circles are marked while Circle or Eraser is in hand, and Look says "Planted by
  hand".
- A planted circle is a painted area of its own, and its rim is its arm's only paint edge. So no
  longer arm fits there, neither setting affects it, and Brush and Fill can change its crop but
  never its shape. Roads cut it like any field, and it takes its widest opening, with the usual tie.
- The page says so when a road unplants one. The paint that any unplanted circle leaves is packed as
  usual.
- Planted circles are built first. To the packed fields they're ordinary neighbors, and their paint
  is ordinary paint. They're watered, linked, counted and saved like the rest, and the table of arms
  includes a planted length that's above the longest.
- They're part of the painting, so two paintings that differ only in them are different. The order
  that they were planted in doesn't count. A painting kept before there were any has none, and one
  whose circles break these rules is damaged.

### Mirror

- While it's on, what Brush, Circle, Fill, Road or Eraser does is also done at its *twin*, which is
  as far from the east edge as it is from the west. A drag may cross the middle, and a road that
  runs down the middle is its own twin, and is laid once.
- A stroke and its twin are one change for Undo, with one message at most. The switch counts as it
  stands when the stroke is let go. Fill floods as it's pressed.
- A circle and its twin are planted together or not at all. So a circle is also refused if it would
  overlap its own twin, or if its twin would be refused, and the page says which. A drag tries each
  pair in order, and passes over the twins that it has planted. After that they're two ordinary
  planted circles, and each goes by its own plots and roads.
- Fill floods from the spot that's clicked and from its twin, each to its own edges. If only one is
  on a road, the other is still flooded.
- Two sides' roads *match* if their center lines do on the land, to within 3 m, however they were
  drawn. Where that difference alone would part the sides, the roads are *evened out*, so that the
  east side's become the exact twins of the west's, and Fill floods the mirror image of the patch
  that's clicked.
- A thin dashed line marks the middle. The brush's ring, the circle's outline and the stroke in hand
  show on both sides, but Look points at one place.
- It's off whenever the page opens, and belongs to one tab. It isn't part of the painting, so
  switching it changes nothing on the map, and Undo doesn't switch it.

### Keys and the window

- The arrows move the brush, and point in Look. Space puts the tool down and lifts it, and Circle
  plants as it's lifted. A zoomed view follows the brush, and between strokes the arrows move it
  more finely there.
- `M` switches Mirror. With Circle in hand, `[` and `]` step through the lengths.
- In any window of at least 320 by 280, the whole land fits on the screen, and nothing is cut off at
  the side. A swipe on the land paints, so there's always a band of 44 pixels or more to scroll by,
  beside it or else above or below it.

### Save, Undo and earlier paintings

- Save downloads the whole map as it looks now, as SVG. The brush, the stroke in hand, the circles'
  outlines and marks, and Mirror's line are never in it.
- Undo can take back the last 200 changes, including Clear and a choice from the Examples menu.
- Clear and the Examples menu *set aside* the painting that they replace, unless it's bare desert or
  an unchanged example. Unless you agree to lose it, it's listed in the menu under "Your earlier
  paintings", exactly as you left it, with its roads and planted circles, until it's pushed out.
- The list holds five, and a sixth pushes out the oldest, but never the one that's being brought
  back. No painting is listed twice. Setting it aside again moves it to the top.
- The list is newest first, outlasts a reload, and is the same in every tab. While it's empty, it
  isn't shown. Each painting has a small picture, and is named for the crop that it has most of.
  Under that are its area, and how many circles are planted in it, if any are.
- Choosing one brings it back. It stays in the list, where later strokes don't alter it, and the
  settings stay as they are. Choosing the painting that's already in hand changes nothing.
- If the browser won't keep the painting, the page says so and asks before replacing it. Cancel
  changes nothing. A painting that's already listed is replaced without asking, even if there's no
  room to move it to the top.
- A damaged entry is left out, and costs neither the others nor the painting in hand.

### Other tabs

A painting that one tab has saved is never lost through another tab's failed save.

- A tab that couldn't save says so. It keeps its changes and its Undo, and doesn't follow the other
  tabs until it has saved. It tries again at its next change.
- Before a tab saves over a painting that it hasn't had in hand, it sets that one aside, as Clear
  would. After Clear or the menu, that's listed above the tab's own. If there's no room for it, the
  other tab's painting stays stored, and this tab says that it couldn't save.

## Limits

**Painting**

- A stroke keeps a point about every 150 m, however far you've zoomed in. So a smaller rub paints no
  more than a dab, and a smaller loop of road lays nothing.
- A 200 m dab in a plot on the land's edge may grow nothing.
- A road that only touches the west edge from outside is laid, and its like on the east edge isn't.
- Circles that touch share the plots on their rims, so planting one can change another's crop.
- With the land full of 50 m planted circles, about 9,400, a change takes a few seconds to show.
  Toward the end of a drag that plants thousands, each move of the pointer can take a quarter of a
  second.

**Mirror**

- Where evening out the roads after the Eraser would unplant a circle, the circle wins over rule 5,
  and the roads are left as the Eraser cut them.
- No circle can stand on the middle line, since it would overlap its own twin.
- Fields are laid out as ever. So the two sides' packed fields needn't match, and twin circles with
  two openings as wide may not face each other.

**Saving**

- Undo forgets its changes when you reload, or when this tab takes up a change from another.
- Save doesn't wait for a stroke that's still wet, and the picture is then without it.
- A damaged painting in hand gives way to Sunrise without a word, and the next change replaces it.

**Keys and screens**

- Escape and the letter keys, including `M`, do nothing while Shift is held. Holding `M` down flips
  Mirror at each repeat of the key.
- The keys go by the letter that's typed, so the letter keys do nothing on a layout such as Russian.
  Nor does `]` where it's typed with AltGr or Option.
- Only Look zooms. With another tool in hand, a pinch's first finger paints.
- In forced colors, only the chosen crop's swatch shows.
- Stet's pages are experimental, and this one has been tried only in Chromium.

## Working on it

    stet prove      # proves the claims
    stet test       # runs the tests, some of them in Chromium
    stet release    # writes the site to site/dist

All the code is in site/src. A drag on the `easel` becomes a stroke in the `studio`, which applies
it to the `painting`. Then `history` records the change, `keeping` stores it, and `farmland` plans a
new `scene` for the `map` to draw.

| Part | Files |
|-|-|
| The rules for fields | farm, scene, circle, survey, sector, majority, geometry |
| Laying out | planner, tracks and layout, which run as Wasm in a worker |
| The painting | land, crop, stroke, painting, planting, filling, patch, paving, eraser, steps |
| Mirror | mirror, and matching for roads that were drawn alike by hand |
| Whole paintings | samples, saved, shelf |
| Working out what to draw | shapes, watering, seasons, shades, figures, sight |
| State | studio, history, keeping, replacing, earlier, settings, farmland, clock |
| The page | app, easel, outlines, map, desert, irrigation, toolbox, examples, timebar, almanac, commands, notices, snapshot |
| Only for the proofs | Everything in proofs/ |
| The tests' helpers | Everything in testing/ |

A .tests file is named for the code or the feature that it tests. Spec functions and slow models are
kept apart from the code that they check, even where they look like copies of it, so that one slip
can't change both.

Of Stet's parts, the page uses the look, icons, data_table, zoomable, undo, menus, dialog, toasts,
tooltips and shortcuts.
