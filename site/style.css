@import "stet/look";

@palette { color: #1f6f8b }

/* Red, amber and blue always speak of estimates, and violet always of time. */
:root {
  --blamed: light-dark(#e0443e, #f2655f);
  --blamed-text: light-dark(#b9251f, #ff938e);
  --inherited: light-dark(#f0a93b, #d99a36);
  --inherited-text: light-dark(#8f5700, #f2bd68);
  --sound: light-dark(#6db3cb, #4690aa);
  --sound-text: light-dark(#1f6f8b, #86c8de);
  --idle: light-dark(#a9b4ba, #66737a);
  --time: light-dark(#7857d6, #ad95f5);
  --paper: light-dark(#f5f8f9, #10171a);
  --mono: ui-monospace, "SF Mono", Menlo, Consolas, "Liberation Mono", monospace;
}

.tone-blamed { --ink: var(--blamed); --ink-text: var(--blamed-text) }
.tone-inherited { --ink: var(--inherited); --ink-text: var(--inherited-text) }
.tone-sound { --ink: var(--sound); --ink-text: var(--sound-text) }
.tone-idle { --ink: var(--idle); --ink-text: var(--muted-foreground) }
.tone-time { --ink: var(--time); --ink-text: var(--time) }

.panel {
  min-width: 0;
  border: 1px solid var(--border);
  border-radius: 12px;
  background: var(--card);
}
