.day-bar { display: flex; height: var(--bar-height, .85rem); border-radius: .25rem; overflow: hidden }
.day-bar span { flex-basis: 0; background: var(--department); transition: flex-grow .4s }
.day-bar .rest { background: var(--accent) }

/* The mask cuts a gap after each day. */
.blocks {
  mask: linear-gradient(to right, black calc(100% - 3px), transparent 0) 0 0 / calc((100% + 3px) / var(--days)) 100%;
}

.backing { display: grid; gap: .4rem }
.figures { display: flex; justify-content: space-between; gap: 1rem; font-size: .875rem }
.figures span { color: var(--muted-foreground) }

@media (prefers-reduced-motion) { .day-bar span { transition: none } }
