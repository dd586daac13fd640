/* The drawings' colors. `--night` runs from 0 at noon to 1 at midnight, and shades them all. */

.app { --night: 0 }

.monastery, .thumbnail {
  --shade: #1d2150 calc(var(--night) * 24%);
  --vermilion: color-mix(in oklab, #cf4a32, var(--shade));
  --indigo: color-mix(in oklab, #2c3e6e, var(--shade));
  --gold: color-mix(in oklab, #f0b64a, var(--shade));
  --paper: color-mix(in oklab, #fdf3dc, var(--shade));
  --timber: color-mix(in oklab, #8a5c3a, var(--shade));
  --dark-timber: color-mix(in oklab, #5d3c28, var(--shade));
  --leaf: color-mix(in oklab, #5c9c58, var(--shade));
  --rope: color-mix(in oklab, #5a4232, #cdbfae calc(var(--night) * 100%));
}

.vermilion { fill: var(--vermilion) }
.indigo { fill: var(--indigo) }
.gold { fill: var(--gold) }
.paper { fill: var(--paper) }
.timber { fill: var(--timber) }
.dark-timber { fill: var(--dark-timber) }
.leaf, .moss { fill: var(--leaf) }
.slate { fill: color-mix(in oklab, #47618f, var(--shade)) }
.jade { fill: color-mix(in oklab, #2f8478, var(--shade)) }
.bamboo { fill: color-mix(in oklab, #c99a4e, var(--shade)) }
.rock { fill: color-mix(in oklab, #8b8f98, var(--shade)) }
.blossom { fill: color-mix(in oklab, #f2a3b3, var(--shade)) }
.pale-blossom { fill: color-mix(in oklab, #fbd3da, var(--shade)) }
.wall { fill: color-mix(in oklab, #fbf0d9, #b98a62 calc(var(--night) * 90%)) }
.window { fill: color-mix(in oklab, #d9c8a6, #ffe08a calc(var(--night) * 100%)); stroke: var(--timber); stroke-width: 7 }
.lantern { fill: color-mix(in oklab, #e0603c, #ffe9a0 calc(var(--night) * 100%)) }
.halo { fill: #ffd27a; opacity: calc(var(--night) * 0.28) }

.bridle, .ribs, .spar, .cord, .lattice, .bough, .canes, .vines, .ladder, .rungs, .lashing {
  fill: none;
  stroke-linecap: round;
}

.rope { stroke: var(--rope) }
.cord { stroke: var(--rope); stroke-width: 5 }
.bridle { stroke: var(--rope); stroke-width: 2; opacity: 0.75 }
.ribs { stroke: var(--dark-timber); stroke-width: 3; opacity: 0.45 }
.spar { stroke: var(--dark-timber); stroke-width: 9 }
.joints { stroke: var(--timber); stroke-width: 30; stroke-dasharray: 6 130 }
.lattice { stroke: var(--timber); stroke-width: 5 }
.bough { stroke: var(--dark-timber); stroke-width: 16 }
.canes, .vines { stroke: var(--leaf); stroke-width: 9 }
.ladder { stroke: var(--timber); stroke-width: 6 }
.rungs { stroke: var(--timber); stroke-width: 44; stroke-dasharray: 6 32; stroke-linecap: butt }
.lashing { stroke: var(--paper); stroke-width: 7 }

.robe-0 { --robe: #f08a24 }
.robe-1 { --robe: #a8323e }
.robe-2 { --robe: #e9a820 }
.robe-3 { --robe: #d4562c }
.person, .bridge, .missing-bridge, .miss { pointer-events: none }

/* The day is being replayed while a beam swings, so nobody is shown until it has settled. */
.person, .bridge, .missing-bridge, .miss { transition: opacity 0.3s }
.is-swinging :is(.person, .bridge, .missing-bridge, .miss) { visibility: hidden; opacity: 0; transition: none }

.robe, .head { stroke: #4a2a20; stroke-width: 4 }
.robe { fill: var(--robe) }
.head { fill: #f0c49a }
.robe-1 .head { fill: #c98f62 }
.robe-2 .head { fill: #9a6542 }
.aura { fill: #ffd970; opacity: 0.55 }
.worry { fill: #d81f4b; stroke: white; stroke-width: 5 }
.sash, .rake, .snore, .worry-mark, .handrail { fill: none; stroke-linecap: round; stroke-linejoin: round }
.sash { stroke: #fff3d6; stroke-width: 7 }
.rake { stroke: var(--dark-timber); stroke-width: 6 }
.snore { stroke: var(--indigo); stroke-width: 5 }
.worry-mark { stroke: white; stroke-width: 8 }

.handrail { stroke: #d9573c; stroke-width: 9 }
.stringer { stroke: var(--dark-timber); stroke-width: 10 }
.planks { stroke: #eab04a; stroke-width: 24; stroke-dasharray: 20 8 }
.missing-bridge line { stroke: #ff3d68; stroke-width: 17; stroke-dasharray: 4 30; stroke-linecap: round }
.missing-bridge path { stroke: #b3123a; stroke-width: 1; vector-effect: non-scaling-stroke }
.doorway { fill: #ffd97066; stroke: #ff3d68; stroke-width: 3; vector-effect: non-scaling-stroke; pointer-events: none }
.load { fill: #22304d }
.miss text { fill: #b3123a }

.piece { cursor: grab; outline: none }
.piece :not(.grip) { pointer-events: none }
.piece:active { cursor: grabbing }
.grip { fill: transparent; stroke-width: 2; vector-effect: non-scaling-stroke }
.piece:hover .grip { fill: #ffffff30 }
.piece[aria-pressed="true"] .grip { fill: #ffe9a84d; stroke: #fff3cf }
.piece.is-knocking .grip { fill: #d81f4b33; stroke: #d81f4b; stroke-dasharray: 6 4 }
.piece.is-suggested .grip { stroke: #00c2a8; stroke-width: 4; stroke-dasharray: none }
.piece:focus-visible .grip { stroke: currentColor }

.hook { cursor: pointer; outline: none }
.hook circle { fill: #fffaf0; stroke: #b8412b }
.hook path { stroke: #b8412b; stroke-linecap: round }
.hook .ripple { fill: #ffd970; stroke: none; opacity: 0.55 }
.hook:is(:hover, :focus-visible) circle:not(.ripple) { fill: #ffd970 }
.preview { opacity: 0; pointer-events: none }
.offer:has(.hook:is(:hover, :focus-visible)) .preview { opacity: 0.6 }

.monastery text {
  font-weight: 600;
  text-anchor: middle;
  stroke: #fffaf0;
  stroke-width: 0.32em;
  stroke-linejoin: round;
  paint-order: stroke;
  pointer-events: none;
  user-select: none;
}

@media (prefers-reduced-motion: no-preference) {
  .ripple { animation: appear 0.9s ease-in-out infinite alternate }
  .bridge, .missing-bridge, .miss { animation: appear 0.25s }
  .is-walking .body { animation: waddle 0.22s ease-in-out infinite alternate }
  .is-tending .rake { animation: waddle 0.7s ease-in-out infinite alternate }
  .is-ringing .bell { animation: peal 0.45s ease-in-out infinite alternate }
  .monastery.is-paused :is(.body, .rake, .bell) { animation: none }
  .streamer { animation: flutter 2.6s ease-in-out infinite alternate }
  .streamer.slow { animation-duration: 3.4s }
}

@keyframes appear {
  from { opacity: 0 }
}

@keyframes waddle {
  from { transform: rotate(-4deg) }
  to { transform: rotate(4deg) }
}

@keyframes peal {
  from { transform: rotate(-20deg) }
  to { transform: rotate(20deg) }
}

@keyframes flutter {
  from { transform: rotate(-9deg) }
  to { transform: rotate(7deg) }
}
