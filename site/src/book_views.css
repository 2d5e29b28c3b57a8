.cover {
  flex: none;
  display: grid;
  place-content: center;
  justify-items: center;
  gap: .6rem;
  width: 2.9rem;
  aspect-ratio: 2 / 3;
  padding-inline-start: 4px;
  border-radius: 2px 6px 6px 2px;
  color: #fff8e8;
  background: linear-gradient(90deg, #0004 0 4px, #fff3 4px 5px, #0000 5px), var(--cloth);
  box-shadow: 0 2px 5px #0003;
  overflow: hidden;
}

.cover.large { width: clamp(5.5rem, 22vw, 8.5rem); padding: .6rem .6rem .6rem .9rem; box-shadow: 0 8px 18px #0004 }

.cover span {
  display: -webkit-box;
  -webkit-box-orient: vertical;
  -webkit-line-clamp: 4;
  overflow: hidden;
  overflow-wrap: anywhere;
  font: 600 clamp(.7rem, 2.6vw, .95rem) / 1.2 var(--font-heading);
  text-align: center;
}

.kind-crime { --cloth: #33394d }
.kind-romance { --cloth: #b8455f }
.kind-fantasy { --cloth: #5d4a9c }
.kind-humor { --cloth: #b3661a }
.kind-fiction { --cloth: #1f7a8c }
.kind-classics { --cloth: #7b2f2f }
.kind-history { --cloth: #75593a }
.kind-travel { --cloth: #2f7d5b }
.kind-poetry { --cloth: #8a4f86 }
.kind-children { --cloth: #2f6fc0 }

.facts { font-size: .875rem }

.showcase { display: flex; align-items: center; gap: clamp(1rem, 4vw, 2rem) }
.showcase > :last-child { display: grid; gap: .35rem; min-width: 0; overflow-wrap: anywhere }
.showcase .row { margin-top: .6rem }
.showcase h2 { font-size: clamp(1.3rem, 5vw, 1.8rem); line-height: 1.15 }

.book-line { display: flex; align-items: flex-start; gap: .9rem; min-width: 0 }
.book-line > :last-child { flex: 1; display: grid; gap: .15rem; min-width: 0; overflow-wrap: anywhere }
p { margin: 0 }
