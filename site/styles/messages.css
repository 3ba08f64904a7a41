/* Messages, such as a feat's "Done", are Stet's toasts. They lie over the title, clear of the room
   and the dock, and any that don't fit there go below. On a sideways phone, sideways.css moves them. */

/* The 50rem is left for the top bar's buttons. */
.toasts {
  --toasts-inset: 0.25rem auto auto 0.75rem;
  display: flex;
  flex-flow: row wrap;
  gap: 0.4rem;
  width: calc(100% - 50rem);
  pointer-events: none;
}

.toast {
  flex: auto;
  gap: 0.2rem;
  max-width: 30rem;
  min-height: 2rem;
  margin: 0;
  padding: 0 0.3rem 0 0.6rem;
  font-size: 0.82rem;
  line-height: 1.1;
  pointer-events: auto;
}

/* Here top_bar.css takes the words off those buttons, and they need only 23rem. */
@media (max-width: 1220px) {
  .toasts { width: calc(100% - 23rem) }
}

/* Here top_bar.css gives them a row of their own, which a second message skips. */
@media (max-width: 640px) {
  .toasts { --toasts-inset: 0 auto auto 0.5rem; width: calc(100% - 1rem) }
  .toast:first-child { flex-basis: 100%; min-height: 1.9rem; margin-bottom: 2rem }
}

/* In a short window the dock can be scrolled up to the messages, so there they scroll too. Each
   height is what's then in the window plus three messages, in pixels and rounded up:

     710  An upright phone's dock, which is 568 high at 320 wide, and messages of 140.
     790  The same on a touch screen, where the dock is 650.
     359  A sideways phone's last row, which is 239 on a touch screen at 701 wide, and messages of
          113. The toolbox isn't in that row, so this one doesn't grow with it.

   A window that's over 700 wide has two columns below the room, which are much shorter than one. */
@media (max-width: 700px) and (max-height: 710px),
  (max-width: 700px) and (max-height: 790px) and (pointer: coarse),
  (max-height: 359px) {
  .toasts { position: absolute !important }
}
