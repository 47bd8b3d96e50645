.borders { fill: none; stroke: var(--outline); stroke-width: 0.13; stroke-linecap: square }

text { font-size: 1.9px; font-weight: 600; text-anchor: middle; dominant-baseline: central }
.air-name { fill: var(--on-warm) }
.air-name.on-cold { fill: var(--on-cold) }

.moldy-cells { fill: var(--mold); stroke: #fff; stroke-width: 0.08 }
.damp-cells { fill: var(--damp); stroke: #fff; stroke-width: 0.1; filter: drop-shadow(0 0 0.7px var(--damp)) }

.cold-spot :is(circle, line) { fill: none; stroke: #14284b; stroke-width: 0.25; filter: drop-shadow(0 0 0.2px #fff) }
/* The dashes leave out the part of the line that's inside the ring. */
.cold-spot line { stroke-dasharray: 0 1.8 100 }
.cold-spot rect { fill: #14284b; stroke: #fff; stroke-width: 0.12 }
.cold-spot text { fill: #fff }
.old-spot { fill: #ffffff70; stroke: #14284b; stroke-width: 0.25; stroke-dasharray: 1 }
.old-spot-name { fill: #fff; stroke: #14284b; stroke-width: 0.5; stroke-linejoin: round; paint-order: stroke }

.cursor { fill: none; stroke: #fff; stroke-width: 0.2; filter: drop-shadow(0 0 0.15px #000) drop-shadow(0 0 0.15px #000) }
