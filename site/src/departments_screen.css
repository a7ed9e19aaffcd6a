.table-bar { width: clamp(8rem, 20vw, 18rem) }
