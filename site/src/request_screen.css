.suggestions { display: block; container-type: inline-size; padding: 0; list-style: none }

.suggestions > li {
  display: grid;
  grid-template-columns: minmax(0, 1fr) 18.5rem auto;
  align-items: center;
  gap: .75rem 1.25rem;
  padding: 1rem;
}

.suggestions > li + li { border-top: 1px solid var(--border) }
.marks { --gap: .5rem; margin-top: .15rem }

@container (max-width: 44rem) {
  .suggestions > li { grid-template-columns: minmax(0, 1fr) auto }
  .suggestions > li > :global(:first-child) { grid-column: 1 / -1 }
}
