aside { flex-basis: 18rem; padding-inline-start: 1rem }
.byline { margin: .35rem 0 0 }
