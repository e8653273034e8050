.impact:has(b) {
  position: sticky;
  bottom: 0.75rem;
  z-index: 1;
  margin-bottom: 0.75rem;
  padding: 0.6rem 0.8rem;
  border: 1px solid var(--primary);
  border-radius: 10px;
  background: var(--card);
  box-shadow: 0 4px 20px #0003;
  font-size: 0.85rem;
}
ul { max-height: 7.5rem; margin: 0; padding: 0; overflow-y: auto; list-style: none }
li { display: flex; align-items: center; gap: 0.35rem; margin: 0.3rem 0 0 }
.link { margin-right: auto; font-size: inherit; text-align: start; white-space: normal }
