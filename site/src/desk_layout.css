.desk { display: grid; grid-template-columns: 20rem minmax(0, 1fr); align-items: start; gap: 2rem }
aside { --gap: .75rem }
.pane { display: grid; grid-template-columns: minmax(0, 1fr); gap: 1.25rem }
.pane > :global(*) { margin-block: 0 }
.queue { display: grid; grid-template-columns: minmax(0, 1fr); gap: .5rem; padding: 0; list-style: none }
.queue:empty { display: none }

.queue a {
  display: flex;
  align-items: center;
  gap: .8rem;
  padding: .6rem .8rem;
  border: 1px solid var(--border);
  border-radius: var(--radius);
  background: var(--card);
  color: inherit;
  text-decoration: none;
}

.queue a:hover { border-color: var(--primary) }
.queue a[aria-current] { border-color: var(--primary); box-shadow: 0 0 0 1px var(--primary) }
.who { flex: 1; display: grid; min-width: 0; line-height: 1.35 }
.who strong { overflow-wrap: anywhere } /* A long name wraps, since a card's number is at its end. */
.who small { overflow: hidden; color: var(--muted-foreground); text-overflow: ellipsis; white-space: nowrap }

.count {
  flex: none;
  display: grid;
  place-content: center;
  width: 3.4rem;
  height: 3.4rem;
  border-radius: var(--radius);
  background: var(--selected);
  color: var(--primary-text);
  line-height: 1.1;
  text-align: center;
}

.count b { font-size: 1.35rem }
.count small { color: inherit; font-size: .68rem }
.count.few { background: var(--warning-soft); color: var(--warning) }
.count.none-left { background: var(--destructive-soft); color: var(--destructive) }

@media (max-width: 52rem) {
  .desk { grid-template-columns: minmax(0, 1fr) }
  .has-request aside { display: none }
}
