.with-aside { display: grid; grid-template-columns: minmax(0, 1fr) 16rem; gap: 3rem; align-items: start }
h2:not(:first-child) { margin-top: .75rem }
.list > li { flex-wrap: wrap }
.who { flex: 1 1 15rem; overflow-wrap: anywhere }
.turn-number { width: 1.25rem; font: 1.4rem var(--font-heading); color: var(--primary-text) }

@media (max-width: 56rem) {
  .with-aside { grid-template-columns: minmax(0, 1fr) }
  aside { max-width: 16rem }
}
