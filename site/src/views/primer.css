.primer { padding: 1.1rem; border-radius: 18px; background: #04283a59; color: #eaf7fa }

h2 { margin: 0 0 .9rem; font-size: 1.35rem; color: white }
ul { display: grid; gap: .85rem; margin: 0; padding: 0 }
li { display: grid; grid-template-columns: 1.3rem 1fr; gap: .65rem }
li :global(svg) { width: 1.3rem; height: 1.3rem; color: #ffe08a }
p { margin: 0 }
strong { color: white }

details { --muted-foreground: #eaf7fa; --border: #fff4; margin: .9rem 0 0; padding: 0; border: 0 }
summary { padding: 0; font-weight: 400 }
