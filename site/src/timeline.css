.timeline { display: grid; gap: .35rem }
.waiting { --paint: repeating-linear-gradient(135deg, var(--sun) 0 2px, var(--dune) 2px 5px) }
.reading { --paint: var(--chart-1) }
.spare { --paint: var(--dune) }

.bar { display: flex; height: .7rem; border-radius: .35rem; overflow: hidden }
.bar span { flex-basis: 0; background: var(--paint) }

/* A gap between each day and the next. */
.ticked { mask: linear-gradient(90deg, #000 calc(100% - 2px), #0000 0) 1px 0 / calc(100% / var(--days)) }

.legend { display: flex; flex-wrap: wrap; gap: 0 .9rem; color: var(--muted-foreground); font-size: .8rem }
.legend span { display: flex; align-items: center; gap: .3rem }
.legend span::before { content: ""; width: .6rem; height: .6rem; border-radius: 2px; background: var(--paint) }
