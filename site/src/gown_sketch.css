.sketch { display: block; width: 100%; background: var(--wall) }

/* Each shade hangs against a wall that sets it off. */
.shade-ivory { --cloth: #fffaec; --seam: #cdbd98; --wall: light-dark(#d5ddd0, #2f3a32) }
.shade-white { --cloth: #ffffff; --seam: #b4bccb; --wall: light-dark(#d3dbe6, #2e3644) }
.shade-champagne { --cloth: #f5e3c3; --seam: #c2a16c; --wall: light-dark(#ddd0dc, #3d3040) }
.shade-blush { --cloth: #fbdfdc; --seam: #d39d9b; --wall: light-dark(#e4d9cb, #413630) }

.arch { fill: light-dark(#ffffff59, #ffffff0f) }
.stand { fill: none; stroke: #7d6653; stroke-width: 3; stroke-linecap: round }
.torso { fill: #a8917d }
.cloth { fill: var(--cloth); stroke: var(--seam); stroke-width: .8; stroke-linejoin: round }
.folds { fill: none; stroke: var(--seam); stroke-width: .7; stroke-linecap: round; opacity: .7 }
.sash { fill: none; stroke: var(--seam); stroke-width: 3.5 }
