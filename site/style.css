@import "stet/look";

@palette { color: #1f7a45; gray: warm }

:root {
  --radius: 12px;
  --font-heading: "Iowan Old Style", "Palatino Linotype", Palatino, Georgia, serif;

  --ink: #23283a;
  --paper: #fffaf0;
  --rule: #e7dcc4;
  --blue: #7cc8ff;
  --brown: #7a4520;
  --gold: #f5b92e;
  --sunset: 900ms;
}

.game {
  --sea: #14788f;
  --sand: #f5e2b0;
  --grass: #8fc46a;
  --palm: #4c9f58;
  --soil: #c2a36b;

  min-height: 100dvh;
  background: radial-gradient(circle at 50% 52%, #7ff0e055, transparent 70%) var(--sea);
  color: var(--ink);
  transition: background-color var(--sunset);
}

/* A button that sits on the water, and not on a card. */
.on-sea { border-color: transparent; background: #04283a59; color: white; box-shadow: none }
.on-sea:hover:not(:disabled) { background: #04283a99 }
.on-sea:focus-visible { outline-color: white }
