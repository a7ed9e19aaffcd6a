.cards {
  display: grid;
  grid-template-columns: repeat(auto-fill, minmax(min(18rem, 100%), 1fr));
  gap: 1rem;
  padding: 0;
  list-style: none;
}

.card { position: relative; display: flex; flex-direction: column; gap: .5rem; margin: 0; overflow-wrap: anywhere }
.card > * { margin: 0 }
.card > .need { margin-bottom: .4rem }
.card:hover { border-color: var(--ring) }

/* The title's link covers the whole card. */
h3 { font-size: 1rem }
h3 a { color: inherit; text-decoration: none }
h3 a::after { content: ""; position: absolute; inset: 0 }

.need {
  display: -webkit-box;
  -webkit-box-orient: vertical;
  -webkit-line-clamp: 2;
  min-height: 2lh;
  overflow: hidden;
  color: var(--muted-foreground);
}

.card > .badge { align-self: start; margin-top: auto }
.card > .above-link { position: relative; margin-top: auto; padding-top: .4rem }
