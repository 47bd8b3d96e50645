.room-air { fill: #fdf3e1 }
.outdoor-air { fill: #0d0c26 }

.scale { display: flex; align-items: center; gap: 0.5rem; white-space: nowrap }
.scale svg { flex: 1; min-width: 0; height: 0.625rem; border-radius: 3px }
