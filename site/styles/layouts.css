/* Where the top bar, the room and the dock go. The dock has the toolbox, the readout and the dance
   card. There are four layouts, and each overrides those before it:

     desk            over 1020 px wide   The dock is one row, and the page fits the window.
     tablet          up to 1020 px wide  The dance card is below the other two.
     upright phone   up to 680 px wide   The dock is one column.
     sideways phone  in sideways.css     The toolbox stands beside the room.

   When the toolbox grows, change --toolbox-height, which the desk and the tablet follow by
   themselves. These were measured from it, and have to be changed by hand:

     - the 17rem of the upright phone, below
     - the heights of 710 px and 790 px in messages.css
     - the 21.6rem, the 18rem and the 345 px in sideways.css

   Then run site/src/layout.tests, whose list of windows has some just past those limits. */

/* The toolbox keeps space for the most that it shows, so that nothing moves as notices come and go.
   That's the tools, the valve or the tray of badges, and three lines of words. If a wider font
   needs more, it grows downward, away from the room and the tools. */
main {
  --toolbox-height: 10.25rem;
  --least-room-height: 12rem;
}

/* Controls are larger on a touch screen. */
@media (pointer: coarse) {
  main { --toolbox-height: 11.25rem }
}

/* Desk. */
main {
  display: grid;
  grid-template: auto minmax(20rem, 1fr) auto / minmax(0, 1fr);
  min-height: 100dvh;
}

/* The dock's height is fixed, so that nothing that it says can change the shape of the room. The
   1.25rem is its padding above and below. */
.dock {
  display: grid;
  grid-template-columns: minmax(22rem, 1fr) 1.15fr 1.15fr;
  gap: 1.75rem;
  height: calc(var(--toolbox-height) + 1.25rem);
  padding: 0.85rem 1.25rem 0.4rem;
}

/* On a narrow desk the dock is tight for space, and feat_list.css uses smaller type too. */
@media (max-width: 1180px) {
  .dock { gap: 1rem }
}

/* Tablet. The room leaves space in the window for the toolbox, and 4.25rem for the top bar and the
   dock's padding. The readout's height is its own, and doesn't follow the toolbox's. */
@media (max-width: 1020px) {
  main { grid-template-rows: auto max(var(--least-room-height), 100svh - var(--toolbox-height) - 4.25rem) auto }
  .dock { grid-template: minmax(var(--toolbox-height), auto) auto / 1fr 1fr; gap: 0.5rem 1.5rem; height: auto }
  .dock > .readout { height: 10.25rem }
  .dock > :last-child { grid-column: 1 / -1 }
}

/* Upright phone. The room and the tools fill the screen, and the rest is below them. The 17rem is
   a touch screen's toolbox, the dock's padding above it, and about 5rem for a top bar of two rows. */
@media (max-width: 680px) {
  main { grid-template-rows: auto max(var(--least-room-height), 100svh - 17rem) auto }
  .dock { grid-template-columns: minmax(0, 1fr); padding: 0.6rem 0.75rem 1.5rem }
}
