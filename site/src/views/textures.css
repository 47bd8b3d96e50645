/* A pattern in a hidden element isn't painted, so this one takes no room instead. */
.patterns { position: absolute; width: 0; height: 0 }
pattern rect { stroke: none }
pattern path { fill: none; stroke-width: 0.13; stroke-linecap: round }

.swatch { width: 100%; height: 1.5rem; border-radius: 5px; box-shadow: 0 0 0 1px #0003 }

#texture-brick { fill: #c4694a; stroke: #ecc9b4 }
#texture-timber { fill: #d9a968; stroke: #a97434 }
#texture-insulation { fill: #f8dd6b; stroke: #c9a11f }
#texture-concrete { fill: #aeb0ae; stroke: #6f7372 }
#texture-plaster { fill: #e9e2d6; stroke: #9d9382 }
#texture-steel { fill: #434d5c; stroke: #8591a3 }
#texture-glazing { fill: #a6dde0; stroke: #ffffff }
#texture-gap { fill: #f1f1f4; stroke: #a9adba }
#texture-room { fill: #fdf3e1 }
#texture-outdoors { fill: #d8e5f3 }

.made-of-brick { fill: url(#texture-brick) }
.made-of-timber { fill: url(#texture-timber) }
.made-of-insulation { fill: url(#texture-insulation) }
.made-of-concrete { fill: url(#texture-concrete) }
.made-of-plaster { fill: url(#texture-plaster) }
.made-of-steel { fill: url(#texture-steel) }
.made-of-glazing { fill: url(#texture-glazing) }
.made-of-gap { fill: url(#texture-gap) }
.made-of-room { fill: url(#texture-room) }
.made-of-outdoors { fill: url(#texture-outdoors) }
