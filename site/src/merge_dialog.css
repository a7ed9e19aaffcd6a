.card { --gap: .4rem }
.byline, h3 { margin: 0 }
h3, strong { overflow-wrap: anywhere }
.search { width: 100% }
.match { padding-block: .3rem }
