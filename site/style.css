@import "stet/look";

/* The build works out the page's colors from this one. */
@palette { color: #6b3fa0; gray: warm }

:root { --radius: .5rem }

/* The cards and lists have edges of their own, so a section needs only a faint one. */
main section { border-top: 1px solid var(--border) }

/* Each department has one of these classes, and whatever draws its days uses --department. */
.color-1 { --department: var(--chart-1) }
.color-2 { --department: var(--chart-2) }
.color-3 { --department: var(--chart-3) }
.color-4 { --department: var(--chart-4) }
.color-5 { --department: var(--chart-5) }
.color-6 { --department: var(--chart-6) }
.color-7 { --department: var(--chart-7) }
.color-8 { --department: var(--chart-8) }

.department::before {
  content: "";
  display: inline-block;
  width: .7em;
  height: .7em;
  margin-inline-end: .45em;
  border-radius: .18em;
  background: var(--department);
}

/* A bar of days. Each of its spans grows by its number of days, and --days is their total. */
.day-bar { display: flex; height: var(--bar-height, .85rem); border-radius: .25rem; overflow: hidden }
.day-bar > span { flex-basis: 0 }

/* The mask cuts a gap after each day. */
.day-bar.blocks {
  mask: linear-gradient(to right, black calc(100% - 3px), transparent 0)
    0 0 / calc((100% + 3px) / var(--days)) 100%;
}

@media (prefers-reduced-motion: no-preference) {
  .day-bar > span { transition: flex-grow .4s }
}

/* Who and when, under a title. */
.byline { display: flex; flex-wrap: wrap; align-items: center; gap: .2rem .8rem; color: var(--muted-foreground); font-size: .875rem }

/* What someone has typed, with their line breaks. */
.prose { white-space: pre-wrap; overflow-wrap: anywhere }

h1 { overflow-wrap: anywhere }
textarea.tall { min-height: 9rem }
.columns.top { align-items: start }

.whoami { flex-wrap: nowrap; justify-content: space-between }
.whoami > a { display: flex; align-items: center; gap: .6rem; min-width: 0; color: inherit; text-decoration: none }

.signed-out { visibility: hidden }
.sign-in-again { width: 26rem }
.sign-in-again[open] { display: grid; gap: 1rem }
.sign-in-again > .row { order: -1 }
.sign-in-again::backdrop { background: var(--background) }
