button.complete { width: 100% }
form { gap: .5rem }
.amount { display: grid; grid-template-columns: 1fr auto; gap: .5rem; align-items: start }

/* This lines the button up with the field, even when a message appears under that. */
.amount button { margin-top: calc(1lh + .375rem) }
