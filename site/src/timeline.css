.timeline { padding: 0; list-style: none }
li { position: relative; display: grid; grid-template-columns: auto minmax(0, 1fr); gap: .75rem; margin: 0; padding-bottom: .9rem }
p { margin: .2rem 0 0; overflow-wrap: anywhere }
small { display: inline-block }
.sentence { margin-inline-end: .5rem; color: inherit; text-decoration: none }
.badge { margin-inline-end: .5rem }
a.sentence:hover { text-decoration: underline }

/* This is the line that joins each dot to the next. */
li:not(:last-child)::before {
  content: "";
  position: absolute;
  inset-block: 1.75rem 0;
  inset-inline-start: .875rem;
  border-inline-start: 1px solid var(--border);
}

.dot {
  display: grid;
  place-items: center;
  width: 1.75rem;
  height: 1.75rem;
  border-radius: 50%;
  background: color-mix(in oklab, var(--department, var(--muted-foreground)) 14%, var(--background));
  color: var(--department, var(--muted-foreground));
}

blockquote {
  margin: .5rem 0 0;
  padding: .65rem .9rem;
  border: 1px solid var(--border);
  border-radius: var(--radius);
  background: var(--card);
  color: inherit;
}

form, textarea { max-width: none }
