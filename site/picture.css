/* The picture of the kitchen. Lengths here are centimetres of floor. */
#board { display: block; width: 100%; height: 100%; overflow: visible; user-select: none; touch-action: none }
#board text { text-anchor: middle }

[data-kind=fridge] { --paint: #86d3c4 }
[data-kind=oven] { --paint: #f58c68 }
[data-kind=cupboard] { --paint: #f4c552 }
[data-kind=freezer] { --paint: #97c3f3 }
[data-kind=larder] { --paint: #c5a3dc }
[data-kind=back_door] { --paint: #a4cc76 }
[data-kind=drawers] { --paint: #f5a9bd }
[data-kind=dishwasher] { --paint: #a9b2f0 }
[data-kind=worktop] { --paint: #dfb588 }
[data-kind=hob] { --paint: #b4b8b6 }
[data-kind=sink] { --paint: #cbd8dc }
[data-kind=cat] { --paint: #f0a24f }
[data-kind] { --shade: color-mix(in oklab, var(--paint) 68%, #20180f) }

/* The room */
.walls { fill: light-dark(#2b5254, #47706f) }
.tile { fill: #fffbf0; stroke: #e6d9bd; stroke-width: 0.6 }
.tile.shaded { fill: #f1e7d0 }
.threshold { fill: #e3cda3 }
.mat { fill: #c79a62 }
.mat-stitch { fill: none; stroke: #fff3dc; stroke-dasharray: 3 3 }
.tray { fill: light-dark(#eddfc2, #243233); stroke: light-dark(#cdb88f, #4a5f60); stroke-dasharray: 5 4 }
.tray-label { fill: var(--muted-foreground); font-size: 7.5px; font-weight: 600; letter-spacing: 0.1em; text-transform: uppercase }
.cells rect { fill: transparent; stroke: #9aa; stroke-dasharray: 2 3; outline: none; cursor: pointer }
.cells rect:hover { fill: #1f8fe026 }
.cells rect:focus-visible { stroke: #1f8fe0; stroke-dasharray: none; stroke-width: 2.8 }

/* The units */
.glides { transition: transform 0.16s ease-out }
.mirrored { transform: scaleX(-1) }
.arc { fill: var(--paint); fill-opacity: 0.36; stroke: var(--shade); stroke-dasharray: 3 2.5; stroke-linejoin: round }
.footprints { fill: #6d6250 }
.footprints > circle { fill: var(--paint); fill-opacity: 0.3; stroke: #6d6250; stroke-dasharray: 0.1 3.5; stroke-linecap: round; stroke-width: 1.3 }
.footprints ellipse { opacity: 0.55 }
.sweep { transition: opacity 0.2s }
.sweep[data-emphasis=dimmed] { opacity: 0.14 }
.sweep[data-emphasis=lit] .arc { fill-opacity: 0.6; stroke-dasharray: none }
.on-top { pointer-events: none }
#board .on-top :is(.arc, circle, ellipse) { fill: none }
.padlock circle { fill: var(--ink) }
.padlock path { fill: none; stroke: #fffdf7; stroke-linejoin: round; stroke-width: 1.1 }
.body, .door, .inside { stroke: var(--ink); stroke-width: 1.3 }
.body { fill: var(--paint) }
[data-kind=hob] .body { fill: #454c4d }
.door { fill: var(--shade) }
.inside { fill: #fffdf7 }
.handle, .hinge { fill: #fffdf7; stroke: var(--ink); stroke-width: 1.2 }
.hinge { fill: var(--ink); stroke: #fffdf7 }
.emblem { color: var(--ink) }
.emblem svg { width: 20px; height: 20px; font-size: 20px }
.name { fill: var(--ink); font-size: 8.5px; font-weight: 700 }
.tag { fill: #fffdf7; stroke: var(--ink); stroke-width: 0.8 }

.piece { cursor: grab; outline: none }
.piece.fixed { cursor: pointer }
.piece.lifted { opacity: 0.4 }
.dragging, .dragging .piece { cursor: grabbing }
.dragging .glides { transition: none }
.carried { filter: drop-shadow(0 4px 4px #0005); opacity: 0.92 }
.piece:focus-visible .name { text-decoration: underline }
.selection { fill: none; stroke: #1f8fe0; stroke-width: 2.8 }

.contents, .grain, .grip, .burner, .knobs, .tap, .stripes, .tail, .whiskers { fill: none; stroke-linecap: round }
.contents { stroke: #7c888b; stroke-width: 2 }
.grain { stroke: var(--shade); stroke-width: 1.5; opacity: 0.5 }
.chopping-board { fill: #f8e6c4; stroke: var(--shade) }
.tomato { fill: #e2472f }
.herb { fill: #5d9c4a }
.knife { fill: #8b979b }
.grip { stroke: var(--ink); stroke-width: 3 }
.burner { stroke: #f58c68; stroke-width: 1.8 }
.knobs { stroke: var(--ink); stroke-width: 6 }
.basin { fill: #8fc6de; stroke: var(--ink) }
.plughole { fill: var(--ink) }
.tap { stroke: #56656a; stroke-width: 4 }
.lawn { fill: var(--paint) }
.daisy { fill: #f4c552; stroke: #fff; stroke-width: 2.2 }
.cushion { fill: #b9524a; stroke: var(--ink); stroke-width: 1.3 }
.fur { fill: var(--paint); stroke: #7a4313; stroke-linejoin: round }
.stripes { stroke: #b8681f; stroke-width: 2.5 }
.tail { stroke: #f7c58b; stroke-width: 6 }
.whiskers { stroke: #4a2a0c; stroke-width: 1.1 }

/* The cook */
#cook, #impact { pointer-events: none }
.skin, .jacket, .hat, .fetched circle, .speech path { stroke: var(--ink); stroke-width: 1.1; stroke-linejoin: round }
.shoe { fill: var(--ink) }
.skin { fill: #e3a77c }
.jacket { fill: #d6452b }
.hat, .speech path { fill: #fff }
.pleats { stroke: #c3c6c2; stroke-linecap: round }
.moustache { fill: none; stroke: #3d2415; stroke-width: 2.2; stroke-linecap: round }
.fetched { color: var(--ink); font-size: 13px }
.fetched > circle { fill: var(--paint) }
.speech { animation: pop 0.25s ease-out }
.speech text { fill: var(--ink); font-size: 9.5px; font-weight: 700 }
.steam circle { fill: #fff; transform-box: fill-box; transform-origin: center; animation: puff 0.45s infinite ease-out }
.steam circle + circle { animation-delay: -0.15s }
.steam circle:last-child { animation-delay: -0.3s }
[data-activity=walking] .shoe, [data-activity=cooking] .hand, [data-activity=cheering] .hand { animation: paddle 0.13s infinite alternate }
#cook .right { animation-direction: alternate-reverse }
[data-activity=cheering] .hand { animation-duration: 0.22s; animation-iteration-count: 10 }

/* Dinner */
.serving { color: #b8431f; font-size: 26px; animation: slide 0.6s ease-out backwards }
.serving > circle { fill: #fff; stroke: #3d7a7c; stroke-width: 1.6 }

/* A bump */
#impact path { fill: #ffd93d; stroke: #c92a12; stroke-width: 1.8; stroke-linejoin: round; animation: pop 0.3s ease-out }
#board:has(#impact) { animation: shake 0.3s }
.blamed :is(.body, .door, .cushion) { stroke: #d42410; stroke-width: 2.6 }

@keyframes paddle { from { translate: 0 -4px } to { translate: 0 7px } }
@keyframes puff { from { scale: 0.3; opacity: 1 } to { scale: 1.6; opacity: 0 } }
@keyframes slide { from { translate: -90px; rotate: -120deg; opacity: 0 } }
@keyframes pop { from { scale: 0.2 } 60% { scale: 1.35 } }
@keyframes shake { 20%, 60% { translate: -4px 1px } 40%, 80% { translate: 4px -1px } }

@media (prefers-reduced-motion: reduce) {
  #board, #board * { transition: none !important; animation: none !important }
}
