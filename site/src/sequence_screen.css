.with-aside { display: grid; grid-template-columns: minmax(0, 1fr) 16rem; gap: 3rem; align-items: start }
h2:not(:first-child) { margin-top: .75rem }

@media (max-width: 56rem) {
  .with-aside { grid-template-columns: minmax(0, 1fr) }
  aside { max-width: 16rem }
}
