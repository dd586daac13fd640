/* The sky behind the monastery. */

.backdrop, .land, .cloud {
  position: absolute;
  pointer-events: none;
  --mist: color-mix(in oklab, #fffaf2, #4a5088 calc(var(--night) * 100%));
}

.backdrop { width: 100%; height: 100% }
.land { bottom: 0; width: 100%; height: 21% }

.sun { fill: #fffbe6 }
.moon { fill: #f3efdc }
.stars { fill: white; opacity: calc(var(--night) * 2 - 1.1) }
.far-peaks { fill: color-mix(in oklab, #c3cfe0, #30366a calc(var(--night) * 100%)) }
.near-peaks { fill: color-mix(in oklab, #a6b8d3, #242a5a calc(var(--night) * 100%)) }
.far-mist { fill: var(--mist); opacity: 0.6 }
.near-mist { fill: var(--mist) }

.cloud { left: 0; fill: var(--mist); opacity: 0.5; translate: var(--start) }
.cloud-1 { top: 24%; width: 190px; --start: 8vw; --delay: -35s; --lap: 190s }
.cloud-2 { top: 42%; width: 280px; --start: 52vw; --delay: -80s; --lap: 140s }
.cloud-3 { top: 9%; width: 130px; --start: 60vw; --delay: -130s; --lap: 260s }
.cloud-4 { top: 66%; width: 230px; --start: 20vw; --delay: -40s; --lap: 120s }

@media (prefers-reduced-motion: no-preference) {
  .cloud { animation: drift var(--lap) linear var(--delay) infinite }
}

@keyframes drift {
  from { translate: -300px }
  to { translate: 100vw }
}
