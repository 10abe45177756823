.editor { width: 72rem; max-width: calc(100vw - 1.5rem); --code-min-height: 40vh; --code-max-height: 50vh }
form { grid-template-columns: minmax(0, 1fr); max-width: none }
.problem { min-height: 1.5em; margin: 0 }
.open { margin-inline-end: auto }
