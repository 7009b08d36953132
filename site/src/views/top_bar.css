.top-bar, h1, nav { display: flex; align-items: center; gap: .35rem }

.top-bar { max-width: 112rem; height: 4rem; margin-inline: auto; padding-inline: 1rem }

h1 { flex: 1; gap: .45em; margin: 0; font-size: clamp(1.05rem, 4.4vw, 1.7rem); color: white }
img { width: 1.25em; border-radius: 0 0 .25em .25em }
