.strip { position: absolute; inset: 0; border-radius: 5px; overflow: hidden; isolation: isolate }

.span {
  position: absolute;
  inset-block: 0;
  min-width: 1px;
  display: flex;
  flex-wrap: wrap;
  align-items: center;
  overflow: hidden;
  font-size: 0.72rem;
  font-weight: 600;
  text-align: center;
}

/* A hairline parts a span from the next, unless it would leave too little of the span to see. */
.span::after {
  content: "";
  position: absolute;
  inset: 0 0 0 auto;
  width: clamp(0px, 100% - 2px, 1px);
  background: var(--card);
}

/* Where several spans share a pixel, it shows the one that matters most. */
.span:is(.kind-closed, .kind-holiday) { z-index: -1 }
.span.kind-counted { z-index: 1 }
.span.kind-late { z-index: 2 }

/* A label that turns out not to fit wraps out of sight. Only a holiday's is cut short instead. */
.span::before { content: ""; height: 100% }
.span > span { flex: 1 1 0; white-space: nowrap }
.kind-holiday > span { min-width: 2.5rem; overflow: hidden; text-overflow: ellipsis }

.deadline {
  position: absolute;
  left: var(--at);
  inset-block: -1.05rem -3px;
  width: 2px;
  margin-left: -1px;
  background: currentColor;
}
.deadline.broken { color: var(--late-text) }
.deadline.minor { top: -4px; opacity: 0.55 }
.deadline.off-chart { background: none }
.deadline > span {
  position: absolute;
  top: -2px;
  left: 6px;
  z-index: 1;
  background: var(--card);
  font-size: 0.72rem;
  font-weight: 650;
  line-height: 1rem;
  white-space: nowrap;
}
.deadline.flipped > span { left: auto; right: 6px }

.swatch {
  display: inline-block;
  flex: none;
  width: 0.8rem;
  height: 0.8rem;
  margin-right: 0.4rem;
  border-radius: 3px;
  vertical-align: -1px;
}

/* With no room at either side, a label slides along its line so as to stay on the chart. */
@media (width <= 760px) {
  .deadline { top: -3px }
  .deadline > span, .deadline.flipped > span {
    inset: -1rem auto auto 0;
    translate: calc(-1 * var(--at));
  }
}
