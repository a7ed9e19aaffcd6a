.request { display: grid; gap: 2rem 2.5rem; align-items: start }
.need { font-size: 1rem; line-height: 1.6; text-wrap: wrap }
section { padding-top: 1rem }

@media (width >= 64rem) {
  .request { grid-template: auto 1fr / minmax(0, 1fr) 23rem }
  .panel { grid-area: 1 / 2 / 3 }
}
