.welcome {
  display: grid;
  grid-template-columns: repeat(auto-fit, minmax(min(20rem, 100%), 1fr));
  align-content: center;
  align-items: center;
  gap: 1.5rem 3rem;
  max-width: 62rem;
  min-height: 100dvh;
  margin-inline: auto;
  padding: 1.25rem 1.25rem 4rem;
}

.pitch { display: grid; gap: .75rem }
.pitch p { margin: 0; color: var(--muted-foreground); font-size: 1.05rem }
.pitch .greeting { color: var(--primary-text); font: italic 1.2rem var(--font-heading) }
h1 { margin: 0; font-size: clamp(2rem, 5vw, 2.8rem); line-height: 1.05 }

svg { width: 100%; height: auto; margin-top: .5rem; border-radius: calc(var(--radius) * 1.6) }
.sky { fill: light-dark(#d9eff5, #16293a) }
.sun { fill: light-dark(#ffc15e, #e8e4d0) }
.gull { fill: none; stroke: light-dark(#4d7380, #6f8fa3); stroke-width: 2; stroke-linecap: round }
.far-sea { fill: light-dark(#0b6e8a, #0b3f52) }
.sea { fill: light-dark(#2a96ad, #11586e) }
.foam { fill: light-dark(#fff, #8fb3bd) }
.shore { fill: light-dark(#efd9a9, #6b5c3f) }
.pole { stroke: #8a6a43; stroke-width: 4; stroke-linecap: round }
.canopy { fill: #e8693a }
.stripe { fill: #fff8e8 }
.bands { stroke: #f3d9a0; stroke-width: 2 }
