.timeline { display: grid; grid-template-columns: 2.5rem minmax(0, 1fr); gap: 0.3rem 0.5rem; align-items: center; margin-inline: 0; break-inside: avoid; print-color-adjust: exact }
.timeline > b { font-size: 0.85rem; font-weight: 600 }

.axis { position: relative; grid-column: 2; height: 1.2rem; color: var(--muted-foreground); font-size: 0.75rem }
.axis span { position: absolute; translate: -50%; white-space: nowrap }

.track { position: relative; height: 2.1rem; border-radius: 0.35rem; background: color-mix(in srgb, var(--foreground) 4%, transparent) }
.track > i { position: absolute }

.hours { inset-block: 0; border-radius: 0.35rem; background: color-mix(in srgb, var(--primary) 14%, transparent) }
.gap { top: 0.55rem; height: 0.25rem; border-radius: 1rem; background: color-mix(in srgb, var(--primary) 55%, transparent) }

/* Those that don't count sit lower, so that one never hides the mention that it was too close to. */
.dot { top: 1.1rem; z-index: 1; width: 0.75rem; height: 0.75rem; translate: -50%; border: 2px solid var(--muted-foreground); border-radius: 50%; background: var(--card) }
.dot.counts { top: 0.3rem; border-color: var(--primary); background: var(--primary) }
.dot.missed { border: 0; border-radius: 2px; background: var(--destructive); rotate: 45deg; scale: 0.85 }

figcaption { display: flex; flex-wrap: wrap; grid-column: 2; gap: 0.25rem 1.25rem; margin-top: 0.4rem; color: var(--muted-foreground); font-size: 0.8rem }
figcaption span { display: inline-flex; align-items: center; gap: 0.4rem }
figcaption .dot { translate: none }
figcaption .hours { width: 1.2rem; height: 0.85rem }
figcaption .gap { width: 1.2rem }
