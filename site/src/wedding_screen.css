.guide { position: relative }
.tape { position: absolute; inset: 0; width: 100% }
.tape path { fill: none; stroke: var(--ring); stroke-dasharray: 3 2 }
.tape text { fill: var(--foreground); font-size: 9px }
