.timebar { display: flex; flex-wrap: wrap; align-items: center; justify-content: space-between; gap: 0.25rem 0.75rem }
.pause { width: 5.75rem }

@media (width < 38rem) {
  .segmented { order: -1; display: flex; width: 100% }
  .segmented button { flex: 1; padding-inline: 0.25rem }
}

/* The seasons' icons don't fit beside their names here. */
@media (width < 23rem) {
  .segmented :global(svg) { display: none }
}
