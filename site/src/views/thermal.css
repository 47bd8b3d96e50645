.warm-air { fill: #fdf3e1 }
.cold-air { fill: #0d0c26 }

.scale { display: flex; align-items: center; gap: 0.5rem; white-space: nowrap }
.scale svg { flex: 1; min-width: 0; height: 0.625rem; border-radius: 3px }
.scale small { margin-inline-start: 0.5rem; font-size: inherit }

.flow-lines { fill: none; stroke: #ffffff66; stroke-width: 0.14 }
.sparks { fill: none; stroke: #fff3d6; stroke-width: 0.5; stroke-linecap: round; stroke-dasharray: 0.1 4.9 }

@media (prefers-reduced-motion: no-preference) {
  .sparks { animation: drift 1.6s linear infinite }
}

@keyframes drift {
  to { stroke-dashoffset: -5 }
}
