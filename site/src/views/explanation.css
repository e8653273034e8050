.sides { display: grid; grid-template-columns: 1fr 1fr; gap: 1rem; margin: 0 }
.sides > div { display: block }
.sides > div + div { padding-left: 1rem; border-left: 1px solid var(--border) }
dt { color: var(--muted-foreground); font-size: 0.8rem }
dd { margin: 0; font: 700 2rem / 1.2 var(--font-heading) }

.share-bar { display: flex; gap: 1px; height: 0.8rem; border-radius: 4px; overflow: hidden }
.share-bar > span { flex-basis: 0; min-width: 2px }
.shares {
  display: flex;
  flex-wrap: wrap;
  gap: 0.25rem 1rem;
  margin: -0.3rem 0 0;
  padding: 0;
  list-style: none;
  font-size: 0.8rem;
}
.shares li { margin: 0 }
.story { margin: 0; padding: 0.7rem 0.9rem; border-radius: 8px; background: var(--paper) }

[aria-pressed="true"] { background: var(--card); box-shadow: 0 0 0 2px var(--primary) }
.ledger :global(td) { padding-block: 0.3rem; font-size: 0.8rem }
