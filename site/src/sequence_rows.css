li { flex-wrap: wrap; align-items: center; justify-content: end; column-gap: .75rem }
.who { flex: 1 1 17rem; overflow-wrap: anywhere }
.who small { white-space: normal }
.turn-number { width: 1.25rem; font: 1.4rem var(--font-heading); color: var(--primary-text) }
.hold { font-size: .85rem }
