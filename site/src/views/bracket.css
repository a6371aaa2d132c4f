.bracket { flex-grow: 1; min-width: 0 }
/* The padding keeps the zoom buttons off the last card. */
svg { display: block; width: 100%; padding-bottom: 2.75rem }
text { fill: var(--foreground); font-size: 13.5px }

@media screen {
  .enlarged :global(.zoomable-frame) { height: var(--frame-height) }
  .enlarged svg { padding-bottom: 0 }
  /* While all of its height shows, a swipe up or down still scrolls the page. */
  .sideways :global(.zoomable-frame) { touch-action: pan-y }
}
@media print {
  .bracket :global(.zoomable-picture) { translate: none !important; scale: none !important; transition: none !important }
}

.onward { fill: none; stroke: var(--line); stroke-width: 2; stroke-linejoin: round }
.seat { font-size: calc(13.5px * var(--size) / 100) }
.won { font-weight: 700 }
.unneeded { fill: var(--muted-foreground); font-style: italic }
.round { font-size: 12.5px; font-weight: 700 }
.body { fill: var(--muted) }
.when, .where { fill: var(--ink); font-size: 11px }
.when { font-size: 12px; font-weight: 700 }

.bye rect { fill: none; stroke: var(--line); stroke-dasharray: 4 3; stroke-width: 1.5 }
.pass { fill: var(--muted-foreground); font-size: 10px; font-weight: 700 }

.on .body { stroke: var(--foreground); stroke-width: 5; paint-order: stroke }
.over { opacity: 0.45; transition: opacity 0.2s }
