@import "stet/look";

/* The Black Sea, with sand for the page behind it. */
@palette { color: #0b6e8a; gray: warm }

:root {
  --radius: 10px;
  --font-heading: "Iowan Old Style", "Palatino Linotype", Palatino, Georgia, serif;
  --sand: light-dark(#fbf6ec, #15171a);
  --dune: light-dark(#efe0c0, #4a4130);
  --sun: light-dark(#e8833a, #f0a05f);
}

body { background: var(--sand) }
h1 { font-size: 1.9rem }
.brand { font-family: var(--font-heading); font-size: 1.1rem; white-space: nowrap }
.brand svg { color: var(--sun) }
.account-link { display: flex; align-items: center; gap: .5rem; color: inherit; text-decoration: none }
.back { display: inline-flex; align-items: center; gap: .25rem; justify-self: start; text-decoration: none }
.book-title { font-family: var(--font-heading); font-weight: 600; font-size: 1.05em }
.whereabouts { display: grid; gap: .2rem }
.my-book { --gap: 1.25rem; width: 100%; max-width: 44rem; margin-inline: auto }
.offer { --gap: 1.4rem; padding: clamp(1rem, 4vw, 2rem) }
.possibilities { display: grid; grid-template-columns: repeat(auto-fill, minmax(17rem, 1fr)); gap: 1.25rem; padding: 0; list-style: none }
.row.tight { --gap: .2rem .6rem }
.slim { max-width: 28rem }
.field-row { display: grid; gap: 1rem; grid-template-columns: repeat(auto-fit, minmax(8rem, 1fr)) }

.sign-in { width: 100%; max-width: 24rem; margin-inline: auto }
.signed-out { visibility: hidden }
.sign-in-again { width: 26rem; border: 0; background: none; box-shadow: none }
.sign-in-again[open] { display: grid; gap: 1rem }
.sign-in-again > .row { order: -1 }
.sign-in-again::backdrop { background: var(--background) }
fieldset[name=code] { display: contents }
