.table-bar { width: clamp(8rem, 18vw, 18rem) }
