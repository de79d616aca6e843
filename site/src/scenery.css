.clover { fill: #579646 }
.tufts, .daisies, .ripple, .apples { fill: none; stroke-linecap: round }
.tufts { stroke: #4a873c; stroke-width: 7 }
.daisies { stroke: #d9e9a8; stroke-width: 13; opacity: 0.7 }
.apples { stroke: #e2583e; stroke-width: 28 }
.ripple { stroke: #b5e0e6; stroke-width: 9 }
.pond { fill: #63b2c4; stroke: #c9bd86; stroke-width: 30 }
.shade { fill: #12300f; opacity: 0.2 }
.bale { fill: #e2b13f; stroke: #a97b22; stroke-width: 6 }
.twine { stroke: #a97b22; stroke-width: 6 }
.beak { fill: #f2a33c }
.muzzle { fill: #3a332f }
.wool { fill: #f6f1e4 }

/* A dotted outline with round ends makes a plain shape look fluffy. */
.fleece, .leaves { stroke-linecap: round }
.fleece { stroke: #f6f1e4; stroke-width: 44; stroke-dasharray: 0 30.5 }
.leaves { --leaf: #38793a; fill: var(--leaf); stroke: var(--leaf); stroke-width: 100; stroke-dasharray: 0 82.4 }
.leaves.dark { --leaf: #2b6433; stroke-width: 140; stroke-dasharray: 0 110 }
.leaves.light { --leaf: #4a8f45; stroke-width: 70; stroke-dasharray: 0 60.3 }
