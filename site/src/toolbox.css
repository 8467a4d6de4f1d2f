aside { grid-area: tools; display: grid; gap: 1rem; align-content: start }
hr { margin: 0 }

.tools, .crops { display: grid; gap: 4px }
.tools { grid-auto-flow: column; grid-auto-columns: 1fr }
.crops { grid-template-columns: 1fr 1fr }

.tools button, .crops button {
  display: flex;
  align-items: center;
  border-radius: var(--radius);
  color: var(--muted-foreground);
  cursor: pointer;

  &:hover { background: var(--muted) }
  &[aria-pressed="true"] {
    background: var(--muted);
    color: var(--foreground);
    box-shadow: inset 0 0 0 1.5px var(--sand);
  }
}

.tools button { flex-direction: column; gap: 4px; padding: 0.6rem 0 0.4rem; font-size: 0.75rem }
.tools :global(svg) { width: 1.25rem; height: 1.25rem }
.crops button { justify-content: start; gap: 0.55rem; padding: 0.35rem 0.5rem; --swatch-size: 1.9rem }

.setting { display: grid; gap: 0.4rem }
.setting [type="range"] { width: 100% }
.setting small { color: var(--muted-foreground) }
.segmented { display: flex; width: 100% }
.segmented button { flex: 1; padding-inline: 0 }
.lengths button { font-size: 0.75rem }
.caption { display: flex; justify-content: space-between; font-weight: 500 }
.caption output { color: var(--muted-foreground); font-variant-numeric: tabular-nums }

@media (width < 52rem) {
  .crops { grid-template-columns: repeat(5, 1fr) }
  .crops button { flex-direction: column; gap: 2px; padding-inline: 0; font-size: 0.75rem }
}
