@import "stet/look";
@import "./breakpoints.css";

@palette { color: #1f7a45; gray: warm }

:root {
  --radius: 12px;
  --font-size: 15px;
  --serif: "Iowan Old Style", "Palatino Linotype", Palatino, Georgia, serif;

  --ink: #23283a;
  --paper: #fffaf0;
  --rule: #e7dcc4;
  --blue: #7cc8ff;
  --brown: #7a4520;
  --gold: #f5b92e;
  --right: #1f7a45;
  --wrong: #bf3b26;
  --advice: #b81d86;
  --sprout: #7fd37a;
  --night: #3b3f7a;
  --sunset: 900ms;

  background: #14788f;
}

.game {
  --sea: #14788f;
  --sand: #f5e2b0;
  --grass: #8fc46a;
  --palm: #4c9f58;
  --soil: #94804f;

  min-height: 100dvh;
  overflow: clip;
  background: radial-gradient(circle at 50% 52%, #7ff0e055, transparent 70%) var(--sea);
  color: var(--ink);
  transition: background-color var(--sunset);
}

.game.evening {
  --sea: #2c2f66;
  --sand: #dcb49c;
  --grass: #6a9c72;
  --palm: #356f5c;
  --soil: #76705c;
}

.game.dreaming {
  --sea: #6b4a9e;
  --sand: #ecd5ee;
  --grass: #93b7ab;
  --palm: #6a8fa5;
  --soil: #8a8594;
}

h1, h2, h3 { font-family: var(--serif); letter-spacing: 0 }

.paper {
  display: grid;
  grid-template-columns: minmax(0, 1fr);
  gap: .8rem;
  padding: 1.1rem;
  border-radius: 18px;
  background: var(--paper);
  box-shadow: 0 8px 28px #04283a40;
}

.paper :is(h2, h3, p) { margin: 0 }
.paper h2 { font-size: 1.6rem; line-height: 1.1 }
.paper h3 { font-size: 1.2rem }

.eyes-blue { background: var(--blue); color: var(--ink) }
.eyes-brown { background: var(--brown); color: white }
/* These colors are the puzzle itself, so a contrast theme mustn't replace them. */
.eyes-blue, .eyes-brown { forced-color-adjust: none }

@keyframes pop { from { scale: 0 } 70% { scale: 1.2 } }

/* A button that sits on the water, and not on a card. */
.on-sea { border-color: transparent; background: #04283a59; color: white; box-shadow: none }
.on-sea:hover:not(:disabled) { background: #04283a99 }
.on-sea:focus-visible { outline-color: white }
