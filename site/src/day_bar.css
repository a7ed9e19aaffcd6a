.day-bar span { background: var(--department) }
.day-bar .rest { background: var(--accent) }

.backing { display: grid; gap: .4rem }
.figures { display: flex; justify-content: space-between; gap: 1rem; font-size: .875rem }
.figures span { color: var(--muted-foreground) }
