@import "stet/look";

@palette { color: #e9b95c }

/* It's always night here, so the page is dark whatever the device prefers. */
html.dark {
  --font-heading: "Iowan Old Style", "Palatino Linotype", Palatino, Georgia, serif;
  --gold: #e9b95c;
  --candle: #f6e3b8;
  --background: #120e22;
  --foreground: #efeaf8;
  --card: #1c1633;
  --popover: #262044;
  --muted: #262044;
  --muted-foreground: #b2a9cf;
  --secondary: #2f2754;
  --accent: #2f2754;
  --border: #332a58;
}

/* The toolbox keeps space for the most that it shows, so that nothing moves as notices come and go.
   If a wider font needs more, it grows downward, away from the room and the tools. */
main {
  --toolbox-height: 10.25rem;
  display: grid;
  grid-template: auto minmax(20rem, 1fr) auto / minmax(0, 1fr);
  min-height: 100dvh;
}

/* Controls are larger on a touch screen. */
@media (pointer: coarse) {
  main { --toolbox-height: 11.25rem }
}

/* The dock's height is fixed, so that nothing that it says can change the shape of the room. */
.dock {
  display: grid;
  grid-template-columns: minmax(22rem, 1fr) 1.15fr 1.15fr;
  gap: 1.75rem;
  height: calc(var(--toolbox-height) + 1.25rem);
  padding: 0.85rem 1.25rem 0.4rem;
}

.dock h2 { margin: 0; color: var(--candle); font: italic 500 1.2rem var(--font-heading) }
.dock h2 small { color: var(--muted-foreground); font: 400 0.82rem var(--font-sans) }

/* Toasts lie over the title, clear of the room and the dock. Any that don't fit there go below. */
.toasts {
  --toasts-inset: 0.25rem auto auto 0.75rem;
  display: flex;
  flex-flow: row wrap;
  gap: 0.4rem;
  width: calc(100% - 50rem);
  pointer-events: none;
}

.toast {
  flex: auto;
  gap: 0.2rem;
  max-width: 30rem;
  min-height: 2rem;
  margin: 0;
  padding: 0 0.3rem 0 0.6rem;
  font-size: 0.82rem;
  line-height: 1.1;
  pointer-events: auto;
}

/* The top bar's buttons have lost their words. */
@media (max-width: 1220px) {
  .toasts { width: calc(100% - 23rem) }
}

@media (max-width: 1180px) {
  .dock { gap: 1rem }
}

@media (max-width: 1020px) {
  .dock { grid-template: minmax(var(--toolbox-height), auto) auto / 1fr 1fr; gap: 0.5rem 1.5rem; height: auto }
  .dock > .readout { height: 10.25rem }
  .dock > :last-child { grid-column: 1 / -1 }
  main { grid-template-rows: auto max(12rem, 100svh - var(--toolbox-height) - 4.25rem) auto }
}

/* On a phone the room and the tools fill the screen, and the rest is below them. */
@media (max-width: 680px) {
  .dock { grid-template-columns: minmax(0, 1fr); padding: 0.6rem 0.75rem 1.5rem }
  main { grid-template-rows: auto max(12rem, 100svh - 17rem) auto }
}

/* The top bar's buttons have a row of their own, which a second toast skips. */
@media (max-width: 640px) {
  .toasts { --toasts-inset: 0 auto auto 0.5rem; width: calc(100% - 1rem) }
  .toast:first-child { flex-basis: 100%; min-height: 1.9rem; margin-bottom: 2rem }
}

/* In so small a window the dock can be scrolled up to the toasts, so those scroll too. */
@media (max-width: 700px) and (max-height: 710px),
  (max-width: 700px) and (max-height: 790px) and (pointer: coarse),
  (max-height: 359px) {
  .toasts { position: absolute !important }
}

/* On a phone that's on its side the tools stand beside the room, which gets all the height. */
@media (min-width: 540px) and (max-width: 1020px) and (max-height: 535px) and (min-aspect-ratio: 3 / 2) {
  main { grid-template: 2.6rem auto auto / 12rem calc(50% - 12rem) 50% }
  main > header { grid-column: 1 / -1 }
  main > .stage { grid-area: 2 / 2 / auto / -1; height: max(12rem, 100svh - 2.6rem) }
  .dock { display: contents }
  .dock > * { padding: 0.6rem 0.75rem }
  .dock > .readout { grid-column: 1 / 3; height: 10.5rem }
  .dock > :last-child { grid-column: 3 }
  .toasts { --toasts-inset: 0.25rem auto auto 12rem; width: max(10rem, 100% - 31rem) }
  .toast:first-child { margin: 0 }
}
