.picture { position: relative; overflow: clip; pointer-events: none }
svg { display: block; width: 100%; height: 100% }
path { fill: var(--tone); vector-effect: non-scaling-stroke }

.ribbons path { fill-opacity: 0.2; stroke: var(--tone); stroke-opacity: 0.35; stroke-width: 0.6 }
.ribbons .tone-moved { fill-opacity: 0.55; stroke-opacity: 0.9 }
.wedges path { fill-opacity: 0.5; stroke: var(--tone); stroke-opacity: 0.8; stroke-width: 0.6 }
.wedges :is(.tone-lacking_trim, .tone-extra_trim) { stroke: none }
.threads { fill: none; stroke: #bfeef5; stroke-opacity: 0.2 }
.arcs { fill: none; stroke: var(--tone); stroke-opacity: 0.6 }

/* The outline keeps a short cut in sight, however far out the view is. Trims have none, or they'd hide the cuts. */
.blocks :is(.tone-lacking, .tone-extra, .tone-moved) { stroke: var(--tone); stroke-width: 0.75 }
.blocks .tone-shared { fill-opacity: 0.72 }
.detailed .blocks path { fill-opacity: 0.5; stroke: none }
.detailed .blocks .tone-shared { fill-opacity: 0.22 }
.close .blocks path { fill-opacity: 0.18 }
.close .bars path { stroke: var(--screen); stroke-width: 0.7 }

.trace { fill: none; stroke: white; stroke-width: 2 }
.trace.neighbor { stroke-width: 1.25; stroke-dasharray: 3 3 }

.legs { fill: white; fill-opacity: 0.22; stroke: white; stroke-opacity: 0.7 }
.band { fill: white; fill-opacity: 0.18; stroke: white; stroke-width: 2 }

.pin { position: absolute; width: 2px; translate: -1px; background: white; box-shadow: 0 0 0 1px #0008 }

.pin::after {
  content: "";
  position: absolute;
  left: -4px;
  width: 10px;
  height: 10px;
  border-radius: 50%;
  background: white;
  box-shadow: 0 0 10px #fff9;
}

.pin.theirs::after { top: -5px }
.pin.mine::after { bottom: -5px }

.labels { position: absolute; inset-inline: 0; white-space: nowrap; font-variant-numeric: tabular-nums }
.labels.theirs { top: 0 }
.labels.mine { bottom: 0 }
.labels > span { position: absolute }

.episode { display: flex; inset-block: 0; border-left: 1px solid #ffffff59; font-size: 0.8125rem }
.episode.begun { border-color: transparent }
.episode b { padding: 0 0.3rem; font-weight: 600; line-height: 1.1rem }
.theirs .episode { align-items: start }
.mine .episode { align-items: end }

.tick { padding-left: 3px; border-left: 1px solid #ffffff30; color: #8d97aa; font-size: 0.6875rem; line-height: 0.8rem }
.theirs .tick { top: 1.15rem }
.mine .tick { bottom: 1.15rem }

.callout {
  display: grid;
  width: max-content;
  max-width: 160px;
  padding: 0.15rem 0.45rem;
  border-radius: 6px;
  translate: -50%;
  background: #090c12d9;
  line-height: 1.2;
  text-align: center;
  white-space: normal;
}

.theirs .callout { top: calc(100% + 0.5rem) }
.mine .callout { bottom: calc(100% + 0.5rem) }
.callout i { max-height: 2.3em; overflow: hidden; font: italic 0.875rem / 1.1 var(--font-heading) }
.callout small { color: var(--tone); font-size: 0.6875rem }
