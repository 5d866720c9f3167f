li { flex-wrap: wrap; justify-content: end }
.who { flex: 1 1 17rem; overflow-wrap: anywhere }
.who small { white-space: normal }
.turn-number { width: 1.25rem; font: 1.4rem var(--font-heading); color: var(--primary-text) }
