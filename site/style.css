@import "stet/look";

/* The Black Sea, with sand for the page behind it. */
@palette { color: #0b6e8a; gray: warm }

:root {
  --radius: 10px;
  --font-size: 15px;
  --font-heading: "Iowan Old Style", "Palatino Linotype", Palatino, Georgia, serif;
  --sand: light-dark(#fbf6ec, #100f0d);
  --dune: light-dark(#efe0c0, #4a4130);
  --sun: light-dark(#e8833a, #f0a05f);
}

/* The sea laps at the foot of every screen. */
body { position: relative; min-height: 100dvh; background: var(--sand) }

body::after {
  content: "";
  position: absolute;
  inset: auto 0 0;
  height: 1.75rem;
  background: light-dark(#2a96ad, #11586e);
  mask: radial-gradient(1.6rem 1.1rem at 50% -.35rem, #0000 97%, #000) 0 0 / 3rem 100%;
  opacity: .5;
  pointer-events: none;
}

h1 { font-size: 1.9rem }
h2 { font-family: var(--font-heading); font-size: 1.3rem }
.brand { font-family: var(--font-heading); font-size: 1.1rem; white-space: nowrap }
.shell > header > .row { flex-wrap: nowrap; min-width: 0 }
.account-link { display: flex; align-items: center; gap: .5rem; min-width: 0; color: inherit; text-decoration: none }
.account-link .wide-only { overflow: hidden; text-overflow: ellipsis; white-space: nowrap }
.back { display: inline-flex; align-items: center; gap: .25rem; justify-self: start; text-decoration: none }
.book-title { font-family: var(--font-heading); font-size: 1.1em; font-weight: 600 }
.row.tight { --gap: .2rem .6rem }
.slim { max-width: 28rem }
.field-row { display: grid; gap: 1rem; grid-template-columns: repeat(auto-fit, minmax(8rem, 1fr)) }
.offer { --gap: 1.4rem; padding: clamp(1rem, 4vw, 2rem) }
.person { overflow-wrap: anywhere }
.row > .person { flex: 1 1 9rem }
.person h2 { margin: 0; font-size: 1.5rem }
.wishes { gap: 1.25rem }
.table-card { --background: var(--card) }

/* Names and titles can be long, and may have no spaces, so whatever shows one has to wrap. */
.badge { max-width: 100%; white-space: normal }
.badge, .toast, h2, p, small, .list div { overflow-wrap: anywhere }

/* A card of rows, each with its subject and then its buttons, which wrap under it on a phone. */
.rows { display: block; margin: 0; padding: 0; list-style: none }
.rows > li { display: flex; flex-wrap: wrap; align-items: center; justify-content: end; gap: .5rem; padding: .9rem 1rem }
.rows > li + li { border-top: 1px solid var(--border) }
.rows > li > :first-child { flex: 1 1 17rem }

.sign-in { width: 100%; max-width: 24rem; margin-inline: auto }
.signed-out { visibility: hidden }
.sign-in-again { width: 26rem; border: 0; background: none; box-shadow: none }
.sign-in-again[open] { display: grid; gap: 1rem }
.sign-in-again > .row { order: -1 }
.sign-in-again::backdrop { background: var(--background) }
fieldset[name=code] { display: contents }
