.languages { display: grid; gap: .4rem }
.kinds { display: flex; flex-flow: row wrap; gap: .5rem; padding: 0; border: 0 }
.kinds legend { margin-bottom: .5rem; padding: 0 }
.kinds legend span { font-weight: 400 }

.kinds label {
  position: relative;
  display: flex;
  align-items: center;
  gap: .4rem;
  padding: .45rem .8rem;
  border: 1px solid var(--border);
  border-radius: 2rem;
  font-weight: 400;
  cursor: pointer;
}

.kinds label:hover { border-color: var(--primary) }
.kinds label:has(:checked) { border-color: var(--primary); background: var(--primary); color: var(--primary-foreground) }
.kinds label:has(:focus-visible) { outline: 2px solid var(--ring); outline-offset: 2px }
.allowance { max-width: none; margin: 0; padding: .7rem 1rem; border-radius: var(--radius); background: var(--selected) }
