/* `rough_frame` in viewport.stet has copies of these heights and this width. Change them with these. */
.frame { height: max(26rem, 100svh - 9rem); background: var(--paper) }

@media (max-width: 60rem) {
  .frame { height: 55svh }
}

svg { overflow: visible }

/* The largest plans are bigger than their frame even before a zoom enlarges them, as viewport.stet
   explains. This class is zoomable's own, and test/in_view.py should fail if that changes it. */
.frame :global(.zoomable-fit) { max-width: none }
