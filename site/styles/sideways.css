/* On a phone that's on its side the tools stand beside the room, which gets all the height. The
   readout and the dance card are below them.

   That's for a window that would otherwise have the tablet's layout or the upright phone's, if it's
   wide enough for the top bar to be one row, and half as wide again as it's high. At 535 px high,
   the tablet's layout leaves the room only about 300.

   All of this layout is here, so that its query is written once. The views' own sheets come later,
   so a rule that overrides one of theirs names a parent too. */
@media (min-width: 540px) and (max-width: 1020px) and (max-height: 535px) and (min-aspect-ratio: 3 / 2) {
  main {
    --top-bar-height: 2.6rem;
    --toolbox-width: 12rem;
    grid-template: var(--top-bar-height) auto auto / var(--toolbox-width) calc(50% - var(--toolbox-width)) 50%;
  }

  main > .stage { grid-area: 2 / 2 / auto / -1; height: max(var(--least-room-height), 100svh - var(--top-bar-height)) }
  .dock { display: contents }
  .dock > * { padding: 0.6rem 0.75rem }
  .dock > .readout { grid-column: 1 / 3; height: 10.5rem }
  .dock > :last-child { grid-column: 3 }

  /* The top bar has no height to spare for a second row. */
  main > header { grid-column: 1 / -1; flex-wrap: nowrap; gap: 0.6rem; padding: 0 0.75rem; white-space: nowrap }
  main > header h1 { font-size: 1.15rem; line-height: 1 }
  main > header .controls { gap: 0; width: auto }

  /* Messages start past the toolbox, and leave 19rem for the top bar's buttons if they can. */
  .toasts {
    --toasts-inset: 0.25rem auto auto var(--toolbox-width);
    width: max(10rem, 100% - var(--toolbox-width) - 19rem);
  }

  .toast:first-child { margin: 0 }

  /* The 21.6rem does the job of --toolbox-height here. On a touch screen, it holds two rows of
     tools, the tray of badges and five lines of words. */
  .toolbox { min-height: 21.6rem }
  .toolbox .tools { grid-auto-flow: row; grid-template-columns: repeat(3, minmax(0, 1fr)); gap: 0.3rem }
  .toolbox .tools button { padding-inline: 0; font-size: 0.8rem }
  .toolbox .valve :is(.segmented, button) { flex: 1 }
  .toolbox .tray { display: grid; grid-template-columns: minmax(0, 1fr) }
  .toolbox .tray input { width: auto }
  .toolbox .tray button { flex: 1; height: auto; padding: 0.2rem 0.6rem; font-size: 0.75rem; line-height: 1.2; white-space: normal }

  /* At about this height, a notice's third line would drop out of the window, so the icons give up
     their space to it. The 18rem is what's left of the 21.6rem. */
  @media (max-height: 345px) {
    .toolbox { gap: 0.2rem; min-height: 18rem }
    .toolbox .tools svg { display: none }
  }
}
