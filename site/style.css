@import "stet/look";

@palette { color: #8c3a58; gray: warm }

:root {
  --font-heading: "Iowan Old Style", "Palatino Linotype", Palatino, Georgia, serif;
  --font-size: 15px;
  --radius: 10px;
  --spacing: 4.25px;
  --background: light-dark(#fffcf9, #171413);
}

h1 { font-size: clamp(1.8rem, 4vw, 2.4rem); font-weight: 400 }
h2 { font-family: var(--font-heading); font-size: 1.45rem; font-weight: 400 }
.brand { font-family: var(--font-heading); font-size: 1.25rem; font-weight: 400; color: var(--primary-text) }
.account-link { display: flex; align-items: center; gap: .5rem; color: inherit; text-decoration: none }

.next-step { max-width: none; display: flex; flex-wrap: wrap; align-items: center; justify-content: space-between; gap: .75rem }
.next-step > p { flex: 1 1 16rem }

/* Forms */
.fields { display: grid; grid-template-columns: 1fr 1fr; gap: 1rem; align-items: start }
.note { display: flex; gap: .5rem; color: var(--muted-foreground) }
.note svg { flex: none; margin-top: .2em }
.hint { display: block; margin-top: .35rem; color: var(--muted-foreground) }

/* Gowns */
.picture { position: relative; overflow: hidden; border-radius: var(--radius) }
.picture img { display: block; width: 100%; aspect-ratio: 200 / 266; object-fit: cover }
.photo-editor { padding: 0; border: 0 }
.beside-picture { display: grid; grid-template-columns: minmax(0, 22rem) minmax(0, 36rem); gap: 1.5rem 3rem; align-items: start }
.gallery { display: grid; grid-template-columns: repeat(auto-fill, minmax(15rem, 1fr)); gap: 2.5rem 1.5rem; margin-top: 1.5rem; padding: 0; list-style: none }
.gown-card { position: relative; display: grid; gap: .7rem; align-content: start; margin: 0; overflow-wrap: anywhere }
.gown-card h2 a { color: inherit; text-decoration: none }
.gown-card h2 a::after { content: ""; position: absolute; inset: 0 }
.gown-card:hover h2 { color: var(--primary-text) }
.badges { display: flex; flex-wrap: wrap; gap: .35rem }
.badges:not(:has(*)) { display: none }
.gown-card .badges { position: absolute; inset: .75rem 3.75rem auto .75rem; pointer-events: none }
.heart { position: absolute; top: .6rem; right: .6rem; width: 2.75rem; height: 2.75rem; border: 0; border-radius: 50%; background: var(--card); color: var(--primary-text) }
.heart svg { width: 1.3rem; height: 1.3rem }
.heart[aria-pressed=true] svg { fill: currentColor }
.description { white-space: pre-line; overflow-wrap: anywhere }
.facts { display: flex; flex-wrap: wrap; gap: .5rem 1.5rem; margin: 0 }
.facts > div { display: block }
.facts dt { font-size: .8rem; color: var(--muted-foreground) }
.facts dd { margin: 0; font-variant-numeric: tabular-nums }

@media (max-width: 44rem) {
  .beside-picture { grid-template-columns: minmax(0, 1fr) }
  .beside-picture > :first-child { width: min(100%, 16rem); justify-self: center }
}

/* Signing in */
.sign-in { width: 100%; max-width: 24rem; margin-inline: auto }
.signed-out { visibility: hidden }
.sign-in-again { width: 26rem; border: 0; background: none; box-shadow: none }
.sign-in-again[open] { display: grid; gap: 1rem }
.sign-in-again > .row { order: -1 }
.sign-in-again::backdrop { background: var(--background) }
fieldset[name=code] { display: contents }
