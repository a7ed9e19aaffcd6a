li { display: grid; grid-template-columns: auto minmax(0, 1fr) auto; gap: .5rem 1rem; align-items: center; padding-block: .9rem }
h3, p { margin: 0 }
h3 { font-size: 1rem; overflow-wrap: anywhere }
h3 a { color: inherit; text-decoration: none }
h3 a:hover { text-decoration: underline }

.marker {
  display: grid;
  place-items: center;
  width: 2.25rem;
  height: 2.25rem;
  border-radius: 50%;
  background: var(--secondary);
  font-weight: 700;
}

.marker.building { background: var(--primary); color: var(--primary-foreground) }
.marker.shipped { background: var(--success-soft); color: var(--success) }

.days { display: grid; gap: .3rem; grid-column: 2 / -1 }
.price { grid-area: 1 / 3; text-align: end }
.buttons { display: flex; flex-wrap: wrap; gap: .25rem .5rem; grid-column: 2 / -1 }
.buttons:empty { display: none }

@media (width >= 70rem) {
  li { grid-template-columns: auto minmax(0, 1fr) 19rem 4rem }
  .days, .price, .buttons { grid-area: auto }

  /* The rows line up whether or not they have a button. */
  :global(main):has(.buttons > :global(button)) li { grid-template-columns: auto minmax(0, 1fr) 19rem 4rem 8rem }
  .buttons { flex-direction: column }
}
