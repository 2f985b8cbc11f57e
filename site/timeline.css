/* Timelines. Each row has a label, and then a track on which story days run from left to right. */
.timeline { --label-width: 10rem; padding: 0; overflow: clip }
.timeline.journey { --label-width: 24rem }
.timeline :is(ol, ul:not(.reasons)) { margin: 0; padding: 0; list-style: none }
.timeline-row { display: grid; grid-template-columns: var(--label-width) minmax(0, 1fr); margin: 0; border-top: 1px solid var(--border) }
.timeline-row.heading { border: 0; background: var(--story-tint) }
.timeline-row > .reasons { grid-column: 1 / -1; padding: .5rem 1rem .5rem 2rem; background: var(--flag-tint); color: var(--flag); font-size: .9rem }
.axis-name { display: flex; align-items: center; padding-inline: 1rem; background: var(--real-tint); color: var(--real); font-size: .85rem; font-weight: 600 }

.axis { position: relative; height: 2.9rem; overflow: clip; color: var(--story) }
.axis > * { position: absolute; white-space: nowrap }
.axis b { inset-block: 0; padding-top: .35rem; overflow: clip; border-left: 1px solid color-mix(in srgb, var(--story) 35%, transparent); font-size: .85rem; text-indent: .4rem; text-overflow: ellipsis }
.axis span { bottom: .2rem; display: flex; justify-content: center; font-size: .7rem }

.track { position: relative; display: grid; grid-template-columns: 100%; gap: 3px; align-content: center; padding-block: .4rem }
.grid-line { position: absolute; inset-block: 0; border-left: 1px solid var(--border) }

.bar { --fill: var(--story-tint); --edge: var(--story); position: relative; display: flex; align-items: center; min-width: 4px; height: 1.6rem; overflow: clip; border-radius: 4px; background: var(--fill); box-shadow: inset 0 0 0 1px var(--edge); color: var(--foreground); font-size: .8rem; font-weight: 600; text-decoration: none }
.bar.played { --fill: light-dark(#e9c472, #7a5a14) }
.bar.flagged { --fill: light-dark(#f8c9c4, #70271f); --edge: var(--flag) }
a.bar:hover { box-shadow: inset 0 0 0 2px var(--edge) }
.bar:has(span) { height: 2.2rem; container-type: inline-size }
.bar span { position: relative; display: -webkit-box; padding-inline: .3rem; overflow: hidden; font-size: .75rem; line-height: 1.15; overflow-wrap: normal; -webkit-box-orient: vertical; -webkit-line-clamp: 2 }
@container (max-width: 2.2rem) { .bar span { opacity: 0 } }
/* A title that has been given room is never cut short. It wraps, and its bar grows to match. */
.bar:has(.legible) { height: auto; min-height: 2.2rem; overflow: visible; container-type: normal }
.bar .legible { display: block; flex: none; overflow-wrap: anywhere }
.bar .title-after { left: 100% }
.bar:has(.title-before) { justify-content: flex-end }
.bar .title-before { right: 100%; text-align: right }
.extension { position: absolute; inset: 0 0 0 auto; width: 100%; background: repeating-linear-gradient(135deg, transparent 0 4px, color-mix(in srgb, var(--edge) 30%, transparent) 4px 7px) }

.legend { display: flex; flex-wrap: wrap; gap: .5rem 1.25rem; padding: 0; color: var(--muted-foreground); font-size: .85rem; list-style: none }
.legend li { display: flex; align-items: center; gap: .4rem; margin: 0 }
.legend .bar { width: 1.6rem; height: .9rem }

.leg { display: flex; gap: .75rem; padding: .6rem 1rem; font-size: .9rem }
.leg h3 { margin: 0; font-size: 1.1rem }
.leg-days { color: var(--muted-foreground) }
.leg-days b { color: var(--story) }

/* The world's timeline never scrolls sideways, so its arrows lead to all that's out of sight. */
.who { display: grid; align-content: center; padding: .4rem .75rem; background: var(--card); box-shadow: 1px 0 var(--border); line-height: 1.25; overflow-wrap: anywhere }
.heading .who { background: var(--story-tint) }
.all-sessions, .all-sessions .who { background: var(--muted) }
.all-sessions .track { min-height: 2.4rem }

@media (max-width: 48rem) {
  .timeline-row { grid-template-columns: minmax(0, 1fr) }
  .axis-name, .heading .who, .axis span:nth-of-type(odd) { display: none }
  .who { display: flex; flex-wrap: wrap; align-items: baseline; gap: 0 .5rem; padding-block: .4rem 0; box-shadow: none }
}
