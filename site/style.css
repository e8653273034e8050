@import "stet/look";

@palette { color: #0f766e; gray: warm }

:root {
  --font-size: 14px;
  --font-heading: "Iowan Old Style", Charter, Georgia, serif;
  --paper: light-dark(#f6f3ec, #131211);
  --counted: light-dark(#0f766e, #14857b);
  --late: light-dark(#c8372d, #cf4439);
  --late-text: light-dark(#b42b22, #ff8f85);
  --paused: light-dark(#f3bf55, #8a6516);
  --playhead: light-dark(#2563eb, #7aa7ff);
  --closed: light-dark(#e6e2da, #35322e);
}

body { background: var(--paper) }

/* The frame. */
.app { display: grid; grid-template: auto minmax(0, 1fr) / minmax(0, 1fr); height: 100dvh }
.top-bar {
  display: flex;
  align-items: center;
  gap: 1rem;
  padding: 0.5rem 1.25rem;
  border-bottom: 1px solid var(--border);
  background: var(--card);
}
.top-bar h1 {
  display: flex;
  align-items: center;
  gap: 0.5rem;
  margin: 0;
  font-size: 1.3rem;
  white-space: nowrap;
}
.top-bar p { margin: 0 }
.top-bar h1 svg { color: var(--primary-text) }
.workspace { position: relative; height: 100%; padding: 0.5rem 1.25rem 3rem; overflow-y: auto }
.top-bar .tools { --gap: 0.25rem; flex-wrap: nowrap; margin-left: auto }
.rulebook {
  position: relative;
  display: flex;
  flex-direction: column;
  height: 100%;
  padding: 0.5rem 1.25rem 0;
  overflow-y: auto;
  background: var(--card);
}
.rulebook > * { flex: none }
.rulebook h2 { margin: 0; font: 700 1.15rem var(--font-heading); overflow-wrap: anywhere }
.rulebook[hidden] { display: none }
.first-pane { display: flex; flex-direction: column; height: 100% }
.rules-screen .workspace { flex: none; height: auto; padding-bottom: 0 }
.rules-screen .rulebook {
  margin-inline: 1.25rem;
  padding-inline: 0.85rem;
  border-radius: 12px 12px 0 0;
}
.rules {
  display: grid;
  flex-grow: 1;
  grid-template-columns: minmax(0, 1fr);
  align-content: start;
  gap: 0.85rem;
  padding-block: 0.85rem 1.5rem;
}
.rules > :is(p, ul) { margin-block: -0.4rem 0.25rem }
.field { display: grid; gap: 0.375rem }
.field > span { font-weight: 500 }
.form-dialog { width: 34rem }
.pair {
  display: grid;
  grid-template-columns: repeat(2, minmax(0, 1fr));
  align-items: start;
  gap: 1rem;
}
.words { field-sizing: content; min-height: 0; max-height: 14rem }
.csv { min-height: 8rem; max-height: 14rem; font: 0.8rem / 1.5 ui-monospace, monospace }
.screen { padding-top: 0.85rem }
.replay, .sheet {
  display: grid;
  grid-template-columns: minmax(0, 1fr);
  align-content: start;
  gap: 0.85rem;
}
.replay h2 { font-family: var(--font-heading); font-size: 1.5rem; overflow-wrap: anywhere }
.app tr { --row-background: var(--card) }
.sheet {
  padding: 1rem;
  border: 1px solid var(--border);
  border-radius: 12px;
  background: var(--card);
}

/* Each kind of time has one look, in strips, bars and legends alike. */
.kind-counted { background: var(--counted); color: white }
.kind-late {
  background: repeating-linear-gradient(90deg, transparent 0 5px, #0002 5px 6px) var(--late);
  color: white;
}
.kind-set_aside {
  background: repeating-linear-gradient(45deg, transparent 0 4px, #14857b55 4px 6px) var(--closed);
}
.kind-paused {
  background: repeating-linear-gradient(135deg, transparent 0 5px, light-dark(#fff6, #0003) 5px 10px) var(--paused);
}
.kind-closed { background: var(--closed) }
.kind-holiday { background: light-dark(#ddd2f0, #443863) }
.kind-stopped { background: radial-gradient(#8886 1px, transparent 1.5px) 0 0 / 5px 5px }
.kind-no_target { background: repeating-linear-gradient(0deg, transparent 0 3px, #8884 3px 4px) }

/* An event's number, on the chart and in the history. */
.pin {
  display: grid;
  flex: none;
  place-items: center;
  min-width: 1.2rem;
  height: 1.2rem;
  border-radius: 1rem;
  background: var(--foreground);
  color: var(--card);
  font-size: 0.68rem;
  font-weight: 700;
  line-height: 1;
}

/* The verdicts are tabs that look like cards. */
.cards[role="tablist"] {
  display: grid;
  grid-template-columns: repeat(auto-fit, minmax(13rem, 1fr));
  gap: 0.85rem;
  overflow: visible;
  border: 0;
  box-shadow: none;
}
.cards [role="tab"] {
  align-items: start;
  height: auto;
  margin: 0;
  padding: 0.75rem 1rem;
  border: 1px solid var(--border);
  border-radius: 12px;
  background: var(--card);
  box-shadow: none;
}
.cards [role="tab"][aria-selected="true"] {
  border-color: var(--primary);
  box-shadow: 0 0 0 1px var(--primary);
}

.details { display: flex; flex-wrap: wrap; align-items: start; gap: 0.85rem }
.details > * { flex: 1 1 17rem; min-width: 0 }
.details > .explanation { flex: 4 1 34rem; margin: 0 }
.sheet h3 { margin: 0; font-size: 1rem }

@media (width <= 760px) {
  .top-bar { flex-wrap: wrap; gap: 0.25rem; padding-inline: 0.75rem }
  .top-bar h1 { gap: 0.3rem; font-size: 1.05rem }
  .top-bar .tools { --gap: 0 }
  .top-bar .tools > button { padding-inline: 0.5rem }
  .workspace { padding-inline: 0.75rem }
  .rules-screen .rulebook { margin-inline: 0.75rem }
  .sheet { padding: 0.75rem }
}
