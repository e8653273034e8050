ol { display: grid; gap: 0.7rem; margin: 0; padding: 0; list-style: none; outline: none }
li {
  position: relative;
  display: grid;
  grid-template-columns: 1.85rem minmax(0, 1fr) auto auto;
  align-items: start;
  justify-items: start;
  margin: 0;
  transition: opacity 0.2s;
}
li:not(:last-child)::before {
  content: "";
  position: absolute;
  inset: 1.4rem auto -0.55rem 0.57rem;
  border-left: 1px solid var(--border);
}
li > div { display: grid; justify-items: start; line-height: 1.35 }
b { font-size: 0.85rem; font-weight: 600 }
.link { font-size: 0.78rem }
.link:not(:hover) { text-decoration: none }
p {
  grid-column: 2 / -1;
  margin: 0;
  color: var(--muted-foreground);
  font-size: 0.8rem;
  font-style: italic;
  overflow-wrap: anywhere;
}
.to-come { opacity: 0.4 }
