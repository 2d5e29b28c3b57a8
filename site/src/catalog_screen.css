.whereabouts { display: grid; gap: .2rem; min-width: 8rem; padding-block: .3rem }

/* The last column has the badges, so the others give way and the table needn't scroll. */
.table-card :global(.wrap) { min-width: 7rem; overflow-wrap: anywhere }
.whereabouts :global(.status) { white-space: normal }
