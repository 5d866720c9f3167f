main { display: grid; gap: 2rem 4rem; align-content: center; align-items: center; max-width: 70rem; min-height: 100dvh; margin-inline: auto; padding: 1.5rem }
h1 { font-size: clamp(2rem, 5vw, 3.2rem); color: var(--primary-text) }
.lead { font-size: 1.15rem }
.window { display: grid; grid-template-columns: repeat(3, 1fr); gap: 1rem; padding: 0 }
li { margin: 0; list-style-position: inside; color: var(--muted-foreground) }

@media (min-width: 56rem) {
  main { grid-template-columns: 1fr 23rem }
}
