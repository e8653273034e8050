.options { --gap: 1.1rem }
.options label { gap: 0.35rem; align-items: center; font-size: 0.8rem }
.scroller { overflow-x: auto }
.chart {
  --names: 9.75rem;
  position: relative;
  display: grid;
  gap: 4px;
  min-width: 42rem;
  padding: 0 0.75rem 1.4rem 0;
  user-select: none;
}

.lane { display: grid; grid-template: var(--height, 1.15rem) / var(--names) 1fr }
.lane-name {
  align-self: center;
  overflow: hidden;
  padding-right: 0.5rem;
  color: var(--muted-foreground);
  font-size: 0.75rem;
  line-height: 1.3;
  text-overflow: ellipsis;
  white-space: nowrap;
}
.track { position: relative; cursor: ew-resize }
.to-come { opacity: 0.18 }

.clock { --height: 2rem; margin-top: 1.2rem }
.clock .lane-name { color: var(--foreground); font-size: 0.9rem; font-weight: 600 }
.clock .track { border-radius: 5px; box-shadow: inset 0 0 0 1px var(--border) }

.day {
  position: absolute;
  inset-block: 0;
  padding-left: 3px;
  border-left: 1px solid var(--input);
  color: var(--muted-foreground);
  font-size: 0.7rem;
  white-space: nowrap;
}
.pins .lane-name { align-self: end }
.pin { position: absolute; z-index: 1; translate: -50% }

.office .track { isolation: isolate }
.open { background: light-dark(#d3ebe4, #1d4039) }
.shade-0 { background: light-dark(#e3e6c9, #3c4024) }
.shade-1 { background: light-dark(#f3d5e0, #552c3c) }
.shade-2 { background: light-dark(#cfe8f2, #1f4350) }
.shade-3 { background: light-dark(#f5dcc4, #533a22) }
.held { inset-block: 0.3rem; border-radius: 1rem; background: var(--paused) }
.held::after { display: none }
.urgency-low { background: light-dark(#edf0f4, #262c35) }
.urgency-normal { background: light-dark(#dde7f5, #25354d) }
.urgency-high { background: light-dark(#a9c4ea, #2f538a) }
.urgency-urgent { background: light-dark(#2f5aa0, #4273c4); color: white }

.legend {
  display: flex;
  flex-wrap: wrap;
  gap: 0.25rem 1rem;
  margin: 0;
  padding: 0;
  list-style: none;
  color: var(--muted-foreground);
  font-size: 0.75rem;
}
.legend li { margin-block: 0 }
.key { display: inline-block; width: 1.4rem; height: 0.6rem; margin-right: 0.4rem }
.legend .end { margin-left: auto }

/* On a phone, each lane's name goes above it, so that the whole history fits. */
@media (width <= 760px) {
  .chart { --names: 0.75rem; min-width: 0; padding-left: var(--names); touch-action: pan-y }
  .lane { grid-template: auto var(--height, 1.15rem) / minmax(0, 1fr) }
  .clock { row-gap: 1.2rem; margin-top: 0.5rem }
}
