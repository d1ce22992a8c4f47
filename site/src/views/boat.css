.boat { display: block; width: calc(50 * var(--square)); max-width: none }
.ripple { fill: none; stroke: #fff3; stroke-width: .09; stroke-linecap: round }
.net { stroke: #fff9; stroke-width: .06 }
.spar { stroke: #cfd8de; stroke-width: .5; stroke-linecap: round }
.hull { fill: #eef1f1; stroke: #b7c4c9; stroke-width: .1 }
.hardtop { fill: #fffcf2; stroke: #c6cccb; stroke-width: .12 }
.teak { fill: #cfa36c }
.glass { fill: #35505f }
.stay { stroke: #7c8b94; stroke-width: .06 }
.mast { fill: #aab5bc; stroke: #5d6b74; stroke-width: .1 }
