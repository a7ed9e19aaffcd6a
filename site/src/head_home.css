.list a { color: inherit; font-weight: 500; text-decoration: none }
.list a:hover { text-decoration: underline }
