# Painting with Irrigation Circles

Paint in crop colors on 12 by 8 km of desert. The page packs your strokes with center pivots, links
them with service tracks, and has their arms water the picture into view. Then it ripens through the
seasons.

    stet run --watch    # serves it at http://127.0.0.1:8080
    stet prove          # proves the claims
    stet test           # runs the tests, some of them in Chromium
    stet release        # writes the site to site/dist

It's HTML and SVG, written in Stet. Stet's pages are experimental, and this one has been tried only
in Chromium.

## Using it

- Pick a crop and drag the **Brush**, or **Fill** a patch. Lay a **Road**, and the fields make way.
  Shift draws straight lines, and the **Eraser** takes out crops and roads.
- **Look** zooms and pans, and tells of the field that you point at.
- A shorter **Longest arm** gives a finer picture. Turn off **Stop at color edges** to let circles
  span colors.
- A year takes a minute. You can skip to a season, **Pause**, or **Water again**.
- **Save** downloads the whole map as it looks now, as SVG. The painting is also kept in your
  browser, and Undo can take back **Clear** or an example until you reload.
- Press `?` for the keys. You can paint with the arrows and Space.

## The rules

1. Watered areas never overlap or cross a drawn road.
2. Arms come only in the listed lengths, and a shorter one is used only when no longer one fits at
   that center.
3. Each field takes the color most painted beneath it.

The brief leaves some things open, and this is how they were decided.

- Paint is kept on a grid of 50 m plots, and a pivot stands in the middle of one. Later paint hides
  earlier paint. A plot is beneath a field if its middle is, and a tie goes to the crop that's first
  in the palette. The season, and a little variety between fields, then shade that color.
- The lengths are 400, 300, 200, 150, 100 and 50 m, less any above the chosen longest.
- An arm takes the widest sweep, in steps of about 15°, that roads and the paint's edges leave it.
  It *fits* if that sweep meets no other field and is at least 90° (400 and 300 m), 180° (200 and
  150 m) or a full turn (100 and 50 m). A neighbor never shortens a sweep, so slices stay at edges.
- Roads are 80 m wide. Circles may touch. The checks for slices and roads err on the dry side, by
  up to about 15 m.
- Service tracks aren't roads, and may cross both fields and roads.

## What's proved, and what's tested

The map draws the fields of a `Farm` (site/src/farm.stet). For every farm that the code can build,
it's proved that:

- No spot, taken to the whole meter, is in two fields, or in a field and on a road.
- Every arm has a listed length, and for each longer listed one, the function `fit` said no at that
  center. That `fit` says yes whenever there's room is only tested.
- No crop is painted on more plots beneath a field than its own.

The rest is only tested: that the longest arms go in first and no room is left over, that sweeps
follow the paint's edges, that the tracks are the shortest that join center to center, how strokes
become paint, saving, the seasons, the figures, and all that's drawn. It isn't proved that the code
never panics. The drawing rounds to the meter, and outlines each field with a 7 m line.

## Finding your way

All the code is in site/src.

| Part | Files |
|-|-|
| The rules | farm, survey, sector, majority, geometry, and spacing, which has the geometric proofs |
| Laying out | planner, tracks and layout, which run as Wasm in a worker |
| The painting | land, crop, painting, samples, saved |
| Working out what to draw | shapes, watering, seasons, figures |
| State | studio, settings, farmland, clock |
| The page | app, easel, map, desert, irrigation, toolbox, timebar, almanac, commands, snapshot |

Of Stet's parts, it uses the look, icons, data_table, zoomable, undo, menus, dialog, tooltips and
shortcuts. It leaves out toasts, since every action shows its own result and Undo is always in view.
