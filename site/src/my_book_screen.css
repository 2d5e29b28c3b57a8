.my-book { --gap: 1.25rem; width: 100%; max-width: 44rem; margin-inline: auto }

.possibilities {
  display: grid;
  grid-template-columns: repeat(auto-fill, minmax(min(18rem, 100%), 1fr));
  gap: 1.25rem;
  padding: 0;
  list-style: none;
}
