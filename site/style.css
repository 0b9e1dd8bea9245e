@import "stet/look";
@palette { color: #b5402c; gray: warm }

:root {
  --font-sans: "Iowan Old Style", "Palatino Linotype", Palatino, Georgia, "Liberation Serif", serif;
  --font-heading: var(--font-sans);
  --font-size: 15px;
}

html, body { height: 100%; overflow: hidden; background: #f6efe0; }
main { color: var(--foreground); background: none; }
canvas { position: fixed; inset: 0; width: 100%; height: 100%; touch-action: none; cursor: crosshair; }
canvas.on-flower { cursor: pointer; }

.notice { position: fixed; inset: 45% 1rem auto; text-align: center; }

/* Words are written straight on the paper, and a touch goes through them. */
.title, .story { position: fixed; top: 1rem; left: 1.2rem; max-width: calc(100% - 2.4rem); pointer-events: none; }
.title, .story { --halo: light-dark(#f6efe0aa, #0d1226); text-shadow: 0 0 3px var(--halo), 0 0 8px var(--halo); }
.story.on-right { left: auto; right: 1.2rem; }
.title h1, .story h2, .question h2 { margin: 0; font-size: clamp(1.4rem, 3vw, 1.8rem); line-height: 1.1; font-style: italic; font-weight: normal; }
.title p, .story p { margin: 0.15rem 0 0; }
.title .tally { font-size: 0.85rem; opacity: 0.75; }
.caption { max-width: 28rem; }
.place { display: flex; flex-wrap: wrap; align-items: baseline; column-gap: 0.7rem; }
.story .tally { margin-top: 0.7rem; }
.tally { font-variant-numeric: tabular-nums; }
.bounces { display: grid; grid-template-columns: repeat(28, 1fr); width: 22rem; max-width: 100%; font-size: 0.85rem; }
.bounces .contrary { color: var(--primary-text); font-weight: bold; }

/* The keyboard's pointer shows only while it has the focus. */
.sight, .sight-help { position: fixed; opacity: 0; pointer-events: none; }
.sight:focus, .sight:focus + .sight-help { opacity: 1; }
.sight { width: 1rem; height: 1rem; min-width: 0; min-height: 0; translate: -50% -50%; border-radius: 50%; background: none; }
.sight-help {
  left: 50%; bottom: 3.8rem; translate: -50%; width: max-content; max-width: 95%; margin: 0; padding: 0.2rem 0.8rem;
  border-radius: 2rem; background: light-dark(#faf5e9d9, #141c33d9);
}

/* The question is a slip of paper like the tray, and leaves the picture undimmed behind it. */
.question {
  width: max-content; padding: 1.1rem 1.5rem 1.3rem; border: none; border-radius: 1.2rem; color: var(--foreground);
  background: light-dark(#faf5e9f2, #141c33f2); box-shadow: 0 0 0 1px light-dark(#3d2a1422, #ffffff26), 0 0.4rem 1.6rem #0003;
}
.question::backdrop { background: none; backdrop-filter: none; }
.question h2 { margin-bottom: 1.1rem; text-align: center; }
.question .row { justify-content: center; --gap: 1rem; }
.question .row button { min-height: 2.75rem; padding-inline: 1.3rem; border: 1px solid; border-radius: 2rem; background: none; }
.question .row button:last-child { color: var(--primary-text); }

/* A notice is a slip of paper above the tray, and a touch goes through all but its button. */
.toasts { --toasts-inset: auto 1rem 4.2rem auto; }
.toasts, .toast { pointer-events: none; }
.toast { border-radius: 1.2rem; color: var(--foreground); background: light-dark(#faf5e9f2, #141c33f2); }
.toast button { pointer-events: auto; }

/* The tray is one row however narrow the window is, since a second would cover low blossoms.
   If its height changes, so must tray_pixels in src/clearance.stet. */
.tray { position: fixed; inset: auto 0.2rem 0.8rem; display: flex; justify-content: center; gap: 0.4rem; pointer-events: none; }
.tray > div {
  flex: 0 1 11.2rem; min-width: 0;
  display: flex; align-items: center; padding: 0.2rem 0.35rem; border-radius: 2rem; pointer-events: auto;
  background: light-dark(#faf5e9d9, #141c33d9); box-shadow: 0 0 0 1px light-dark(#3d2a1422, #ffffff26);
}
.tray > .tools { flex-basis: 19.6rem; justify-content: end; }
.tray button { flex: 1; min-width: 0; height: 2rem; min-height: 0; padding: 0; border-radius: 2rem; }
.tray .icon { flex: 0 0 calc(100% / 9); }
.tray .icon[aria-pressed="true"] { color: var(--primary-text); background: color-mix(in srgb, var(--primary) 15%, transparent); }
.tray .word { font-weight: normal; white-space: nowrap; }
.inkwell { display: grid; place-items: center; background: none; }
.inkwell span { width: 1.15rem; height: 1.15rem; border-radius: 52% 46% 55% 47%; }
.inkwell[aria-pressed="true"] span { outline: 1.5px solid var(--foreground); outline-offset: 2px; }

@media (max-width: 30rem) {
  .tray { gap: 0.2rem; }
  .tray > div { padding-inline: 0.2rem; }
  .tray .word { font-size: 0.85rem; }
  .inkwell span { width: 0.95rem; height: 0.95rem; }
}

/* On the narrowest phones, the buttons need nearly all of the window's width. */
@media (max-width: 22rem) {
  .tray { inset-inline: 2px; gap: 2px; }
  .tray > div { padding-inline: 1px; }
  .tray > .tools { flex-basis: 20.1rem; }
}
