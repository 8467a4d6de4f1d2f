@import "stet/look";

@palette { color: #e0b46c; gray: warm; buttons: ink }

:root {
  --sand: #e6c58f;
  --radius: 8px;
  --font-size: 14px;
  --font-heading: "Iowan Old Style", "Palatino Linotype", Palatino, Georgia, serif;
}

/* The map is as large as it can be while it and its controls still fit in the window. */
main {
  display: grid;
  grid-template-areas: "header header" "tools stage" "almanac almanac";
  grid-template-columns: 16rem minmax(0, max(36rem, (100svh - 10.5rem) * 1.5));
  justify-content: center;
  gap: 0.9rem 1.5rem;
  padding: 0.9rem 1.25rem 3rem;
}

main > header {
  grid-area: header;
  display: flex;
  flex-wrap: wrap;
  align-items: center;
  justify-content: space-between;
  gap: 0.5rem 1rem;
}

h1, h2 { color: var(--sand); font-weight: 500; letter-spacing: 0 }
h1 { font-size: clamp(1.35rem, 4vw, 1.75rem) }
hgroup p { margin: 0; color: var(--muted-foreground) }

.actions { display: flex; flex-wrap: wrap; gap: 2px }

.stage { grid-area: stage; display: grid; grid-template-columns: minmax(0, 1fr); gap: 0.6rem; align-content: start }
.hint { margin: 0; color: var(--muted-foreground); text-align: center }
.hint.inspecting { color: var(--sand) }

/* A swipe on the land paints, so it has to leave a band to scroll by: one at each side, or else one
   above and one below. That's wider than a finger, since a touch that just misses counts as a hit. */
.porthole {
  --band: 60px;
  width: min(100%, (100svh - 0.5rem) * 1.5, max(100vw - 2 * var(--band), (100svh - 2 * var(--band)) * 1.5));
  justify-self: center;
  container-type: inline-size;
}

/* The zooming frame shrinks to fit its picture, so the easel takes its width from the porthole. */
.easel {
  position: relative;
  width: 100cqw;
  aspect-ratio: 3 / 2;
  cursor: crosshair;
  touch-action: none;
  user-select: none;
}

.stage:has(.easel:focus-visible) .zoomable-frame { outline: 2px solid var(--sand); outline-offset: 2px }
.easel.looking { cursor: inherit }

/* The zoom buttons would be in the brush's way, so they come out only with Look. */
.porthole:not(:has(.looking)) button { display: none }

/* will-change has the browser keep each layer's pixels apart. Naming transform would blur a zoom. */
.layer { position: absolute; inset: 0; width: 100%; height: 100%; will-change: opacity; pointer-events: none }

/* A crop's color, shown as a little field with wheel tracks and an arm. */
.swatch {
  display: inline-block;
  flex: none;
  width: var(--swatch-size, 1.1rem);
  aspect-ratio: 1;
  border-radius: 50%;
  box-shadow: 0 0 0 1px #fff3;
  background-image:
    conic-gradient(from 50deg, #fffc 0 5deg, #0000 5deg 270deg, #0003),
    repeating-radial-gradient(#0000 0 3px, #0002 3px 4px);
}

@media (width < 52rem) {
  main {
    grid-template-areas: "header" "stage" "tools" "almanac";
    grid-template-columns: minmax(0, 1fr);
    padding-inline: 0.6rem;
  }
}
