.plans { display: grid; grid-template-columns: repeat(auto-fill, minmax(min(100%, 28rem), 1fr)); gap: 1rem; margin-top: 1.5rem; padding: 0; list-style: none }
.plan { position: relative; display: grid; grid-template-columns: min(24%, 8rem) minmax(0, 1fr); gap: 1.1rem; align-items: start; margin: 0; padding: 1rem }
.plan:hover { border-color: var(--ring) }
h2 a { color: inherit; text-decoration: none; overflow-wrap: anywhere }
h2 a::after { content: ""; position: absolute; inset: 0 }
ol { display: grid; grid-template-columns: minmax(0, 1fr) auto auto; gap: .35rem .75rem; margin-top: .7rem; padding: 0 }
ol li { display: grid; grid-column: 1 / -1; grid-template-columns: subgrid; align-items: center; margin: 0 }
.name { overflow: hidden; text-overflow: ellipsis; white-space: nowrap }
.about-her { grid-column: 1 / -1 }

@media (max-width: 30rem) {
  ol { grid-template-columns: minmax(0, 1fr) auto }
  ol small.muted { display: none }
}
