.setting { display: grid; grid-template-columns: 3.9rem minmax(0, 1fr); align-items: center }
.setting > span { font-size: .78rem; color: var(--muted-foreground) }
.setting button { min-width: 0; padding-inline: 0; font-weight: 700 }

.choices { display: flex; gap: .25rem }
.choices button { flex: 1 }
.size[aria-pressed=true] { background: var(--night); color: white }
