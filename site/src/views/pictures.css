.pictures { display: grid; grid-template-columns: 1fr 1fr; gap: 1rem }
figure { margin: 0; min-width: 0 }
figcaption { margin-top: 0.5rem; font-size: 0.8125rem; color: var(--muted-foreground) }
.borders { fill: none; stroke: #2b2233; stroke-width: 0.13; stroke-linecap: square }

@media (max-width: 40rem) {
  .pictures { grid-template-columns: 1fr }
}
