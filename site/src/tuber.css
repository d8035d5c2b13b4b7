.tuber { flex: none; height: auto; overflow: visible }
.size-small { width: var(--small-picture) }
.size-medium { width: 4.5rem }
.size-large { width: clamp(6rem, 20vw, 10rem) }

.shade { fill: #2a1206; opacity: 0.14 }
.eye { fill: #1d0f08; opacity: 0.6 }
.edge { fill: none; stroke: var(--foreground); stroke-opacity: 0.4; stroke-width: 1.6 }

.outlines { position: absolute; width: 0; height: 0 }
.inside-round { clip-path: url(#tuber-round) }
.inside-oval { clip-path: url(#tuber-oval) }
.inside-long { clip-path: url(#tuber-long) }
.inside-curved { clip-path: url(#tuber-curved) }
.inside-knobbly { clip-path: url(#tuber-knobbly) }
