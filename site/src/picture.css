/* The grass is printed even with background graphics off, or the chalk would be white on white. */
.field, .close-up { display: block; width: 100%; background: #5f9f4c; print-color-adjust: exact; user-select: none }

.shadow { fill: #12300f; opacity: 0.25 }
.floor { fill: #e3c888 }
.tiles { fill: #bf4330 }
.stripes { stroke: #f7dfc4; stroke-width: 14 }
.slope { fill: #3c0d06; opacity: 0.14 }
.walls { fill: none; stroke: #54190f; stroke-width: 10 }

.roof { transition: opacity 0.45s }
.roof.open { opacity: 0.12 }

.trail { fill: none; stroke: #fffdf5; stroke-width: var(--chalk); stroke-linecap: round; stroke-linejoin: round }
.trail.hidden { stroke: #54190f; stroke-linecap: butt; stroke-dasharray: calc(var(--chalk) * 2.6) calc(var(--chalk) * 1.4) }

.ball circle { fill: #fff; stroke: #26221f; stroke-width: 5 }
.ball path { fill: #26221f; stroke: #26221f; stroke-width: 4 }

.boot { fill: #3a2a1e }
.hands, .shirt { fill: none; stroke-linecap: round }
.hands { stroke: #e9b58c; stroke-width: 26 }
.shirt { stroke: #2f5d9b; stroke-width: 34 }
.brim { fill: #efd27f; stroke: #b8933f; stroke-width: 4 }
.crown { fill: #f7e3a3; stroke: #a5402d; stroke-width: 8 }

.mark .halo { fill: none; stroke: #26221f; stroke-width: 24 }
.mark .ring { fill: none; stroke: var(--mark); stroke-width: 14 }
.mark .dot { fill: var(--mark); stroke: #26221f; stroke-width: 4 }
.gap { stroke: var(--mark); stroke-width: 20; stroke-linecap: round }
.far-wall { stroke: var(--mark); stroke-width: 16; stroke-linecap: round; stroke-dasharray: 0 40 }

/* Dashes or round ends would make the gap look longer than it is. */
.close-up { --chalk: 7 }
.close-up .hidden { stroke-dasharray: none }
.close-up .gap { stroke-width: 10; stroke-linecap: butt }

/* The run-up takes as long as playback.stet waits before it moves the ball. */
@media (prefers-reduced-motion: no-preference) {
  .farmhand.kicking { animation: run-up 0.5s ease-in }
}

@keyframes run-up { from { translate: -50px 170px } }
