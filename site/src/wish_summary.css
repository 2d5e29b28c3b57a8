.wish-summary { display: grid; grid-template-columns: repeat(auto-fit, minmax(8rem, 1fr)); gap: 1rem }
.wish-summary div { display: block }
.wish-summary dt { color: var(--muted-foreground); font-size: .8rem; font-weight: 400 }
.wish-summary dd { margin: 0; font-weight: 600 }
.wish-summary small { display: block; color: var(--muted-foreground); font-weight: 400 }
blockquote { margin: 0; padding: 0; border: 0; font: italic 1.05rem var(--font-heading); overflow-wrap: anywhere }
