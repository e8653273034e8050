.ticket-list { display: grid; grid-template-columns: minmax(0, 1fr); gap: 0.85rem }

.scores {
  display: grid;
  grid-template-columns: repeat(auto-fit, minmax(13rem, 1fr));
  gap: 0.85rem;
  margin: 0;
}
.scores > div { gap: 0.1rem; padding-block: 0.75rem }
dt { color: var(--foreground); font-weight: 600 }
dd { margin: 0 }
.percent { font: 700 1.7rem / 1.2 var(--font-heading) }

.title { display: grid; justify-items: start; min-width: 9rem; padding-block: 0.45rem }
.title button:not(:hover) { text-decoration: none }
.title button {
  height: auto;
  font-weight: 600;
  text-align: start;
  white-space: normal;
  overflow-wrap: anywhere;
}

.office { display: block; white-space: normal }

.clocks {
  display: grid;
  grid-template-columns: 4.25rem minmax(6rem, 1fr) 6rem;
  align-items: center;
  gap: 0.2rem 0.6rem;
  width: 23rem;
  padding-block: 0.45rem;
  max-width: 100%;
  font-size: 0.75rem;
}
.narrow { width: 17.5rem }  /* This makes room for the column of offices. */
.name { overflow: hidden; text-overflow: ellipsis; white-space: nowrap }
.track { position: relative; height: 0.75rem }

@media (width <= 760px) {
  .clocks {
    grid-template-columns: 1fr auto;
    grid-auto-flow: dense;
    width: 50vw;
    padding-top: 0.15rem;
  }
  .track { grid-column: 1 / -1; margin-bottom: 0.4rem }
}
