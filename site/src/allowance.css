.allowance { --bar-height: 2rem; display: flex; flex-wrap: wrap; align-items: baseline; justify-content: space-between; gap: .9rem 2rem }
.allowance > * { margin: 0 }
.allowance > .day-bar { width: 100% }

.left { color: var(--muted-foreground); font-size: 1.1rem }
.left strong { color: var(--foreground); font-size: 2.25rem; letter-spacing: -.02em }

.key { display: flex; flex-wrap: wrap; gap: .3rem 1.5rem; padding: 0; list-style: none }
.key li { display: flex; align-items: center; gap: .45rem; margin: 0 }
.swatch { width: .8rem; height: .8rem; border-radius: .2rem }

.spent { background: var(--department) }
.held { background: color-mix(in oklab, var(--department) 45%, var(--card)) }
.free { background: var(--accent) }
