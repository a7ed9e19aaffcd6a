.welcome {
  display: grid;
  grid-template-columns: repeat(auto-fit, minmax(min(20rem, 100%), 1fr));
  gap: 2rem 5rem;
  place-content: center;
  align-items: center;
  max-width: 62rem;
  min-height: 100dvh;
  margin-inline: auto;
  padding: 1.5rem;
}

.pitch { display: grid; gap: 1.25rem }
.name { display: flex; align-items: center; gap: .5rem; color: var(--primary-text); font-weight: 600 }
.headline { margin: 0; font-size: clamp(1.6rem, 4vw, 2.5rem); font-weight: 700; line-height: 1.15; letter-spacing: -.02em; text-wrap: balance }
.picture { display: grid; grid-auto-flow: column; grid-auto-columns: minmax(0, 1fr); align-items: start; gap: .3rem }
.picture span { aspect-ratio: 1; border-radius: .3rem; background: var(--department) }
.picture .color-0 { border: 1.5px dashed var(--input); background: none }
.card { padding: 2rem }
