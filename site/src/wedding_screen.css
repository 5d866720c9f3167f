.guide { position: relative }
.tape { position: absolute; inset: 0; width: 100% }
.tape path { fill: none; stroke: var(--ring); stroke-dasharray: 3 2 }
.tape text { fill: var(--foreground); font-size: 9px }
.places { display: grid; grid-template-columns: repeat(auto-fit, minmax(min(100%, 28rem), 1fr)); gap: 1rem; margin-bottom: 2rem }
