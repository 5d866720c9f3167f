.requests li { display: grid; grid-template-columns: minmax(0, 14rem) minmax(0, 1fr); gap: .6rem 1.5rem; align-items: start; overflow-wrap: anywhere }
.who { grid-row: span 3 }
.who small { white-space: normal }
.facts > div { flex: 0 0 13rem }
.verdict { margin: 0 }

@media (max-width: 44rem) {
  .requests li { grid-template-columns: minmax(0, 1fr) }
  .who { grid-row: auto }
}
