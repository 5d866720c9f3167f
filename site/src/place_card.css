.place { display: grid; grid-template-columns: min(28%, 10rem) minmax(0, 1fr); gap: 1.25rem; align-items: start; overflow-wrap: anywhere }
.stack { --gap: .55rem }
