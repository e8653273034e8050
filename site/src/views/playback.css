.controls { --gap: 0.35rem }
.play { min-width: 5.25rem }
.moment { min-width: 8.25rem; margin-left: 0.25rem; font-variant-numeric: tabular-nums }

#tracks { position: absolute; inset: 0 0.75rem 0 var(--names); pointer-events: none }
.playhead {
  position: absolute;
  inset-block: 1.2rem 0.5rem;
  width: 2px;
  margin-left: -1px;
  background: var(--playhead);
  outline: none;
}
.playhead::after {
  content: "";
  position: absolute;
  bottom: -4px;
  left: -7px;
  width: 16px;
  height: 16px;
  border-radius: 50%;
  background: var(--playhead);
  cursor: ew-resize;
  pointer-events: auto;
  touch-action: none;
}
.playhead:focus-visible::after { outline: 2px solid var(--playhead); outline-offset: 2px }
