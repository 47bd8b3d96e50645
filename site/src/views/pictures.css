.pictures { display: grid; grid-template-columns: 1fr 1fr; gap: 1rem }
figure { margin: 0; min-width: 0 }
figcaption { margin-top: 0.5rem; font-size: 0.8125rem; color: var(--muted-foreground) }

.picture { display: block; width: 100%; border-radius: 6px; background: var(--muted); box-shadow: 0 0 0 1px var(--border) }
.picture { cursor: crosshair; user-select: none }
/* The shapes come and go during a stroke, so the picture itself has to be what's touched. */
.picture :global(*) { pointer-events: none }
#built { scroll-margin-top: 13rem; touch-action: none; --outline: #2b2233; --on-warm: #8a5a1c; --on-cold: #36587f }
#thermal { --outline: #ffffff70; --on-warm: #8a5a1c; --on-cold: #b4bdf0 }

.nearby { display: none }

@media (max-width: 40rem) {
  .pictures { grid-template-columns: 1fr }
  .nearby { display: grid; gap: 0.25rem; margin-bottom: -0.75rem }
}
