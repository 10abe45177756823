/* `rough_frame` in views/viewport.stet has copies of the page's width and padding, the side column's
   width and gap, and the 60rem at which there's one column. Change them with these, or the selected
   card may be left out of view. */
.page { max-width: 110rem; margin: 0 auto; padding: 0 clamp(0.75rem, 2vw, 1.5rem) 2rem }

main { display: grid; grid-template-columns: minmax(0, 1fr) 26rem; align-items: start; gap: 1rem }

.lower { display: grid; gap: 1rem }

/* The side column stays in view, since a step can be selected from anywhere on the page. */
aside {
  position: sticky;
  top: 1rem;
  display: grid;
  grid-area: 1 / 2 / 3;
  gap: 1rem;
  max-height: calc(100vh - 2rem);
  overflow-y: auto;
}

/* Here the table needs the whole width. */
@media (max-width: 78rem) {
  aside { position: static; grid-row: 1; max-height: none }
  .lower { grid-column: 1 / -1 }
}

@media (max-width: 60rem) {
  main { grid-template-columns: minmax(0, 1fr) }
  aside { display: contents }

  /* The findings come before the drawing, which is hard to read at this size. */
  aside > :global(:first-child) { order: -1 }
}
