@import "stet/look";
@palette { color: #b5402c; gray: warm }

:root {
  --font-sans: "Iowan Old Style", "Palatino Linotype", Palatino, Georgia, "Liberation Serif", serif;
  --font-heading: var(--font-sans);
  --font-size: 16px;
}

html, body { height: 100%; overflow: hidden; background: #f6efe0; }
main { color: var(--foreground); background: none; }
canvas { position: fixed; inset: 0; width: 100%; height: 100%; touch-action: none; cursor: crosshair; }
canvas.on-flower { cursor: pointer; }

.notice { position: fixed; inset: 45% 1rem auto; text-align: center; }

/* Words are written straight on the paper, and a touch goes through them. */
.story { position: fixed; top: 1.2rem; left: 1.6rem; max-width: calc(100% - 3.2rem); pointer-events: none; }
.story.on-right { left: auto; right: 1.6rem; }
.story h2 { margin: 0; font-size: clamp(1.4rem, 3vw, 2.1rem); font-style: italic; font-weight: normal; }
.story p { margin: 0.15rem 0 0; }
.story .tally { margin-top: 0.7rem; font-variant-numeric: tabular-nums; }
.bounces { display: grid; grid-template-columns: repeat(28, 1fr); width: 22rem; max-width: 100%; font-size: 0.85rem; }
.bounces .contrary { color: var(--primary-text); font-weight: bold; }
