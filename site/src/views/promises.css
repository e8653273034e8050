.promise {
  display: grid;
  grid-template-columns: minmax(0, 1fr);
  gap: 0.7rem;
  padding-bottom: 1rem;
  border-bottom: 1px solid var(--border);
}
.promise > * { margin: 0 }

.conditions {
  display: grid;
  grid-template-columns: 3.75rem 1fr;
  gap: 0.15rem 0.5rem;
  font-size: 0.82rem;
}
dt { color: var(--primary-text); font-size: inherit; font-weight: 650 }
dd { margin: 0 }

.targets {
  padding: 0;
  border-radius: 8px;
  background: var(--paper);
  list-style: none;
  font-size: 0.78rem;
}
.targets li {
  display: flex;
  justify-content: space-between;
  gap: 0.75rem;
  margin: 0;
  padding: 0.3rem 0.6rem;
}
.targets li + li { border-top: 1px solid var(--card) }
.targets b { white-space: nowrap }
