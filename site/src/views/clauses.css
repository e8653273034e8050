.clause {
  display: grid;
  flex: 1;
  grid-template-columns: minmax(0, 1fr);
  gap: 0.35rem;
  min-width: 0;
  padding-block: 0.35rem;
}
.target {
  display: grid;
  grid-template-columns: 5rem minmax(0, 1fr) auto;
  align-items: center;
  gap: 0.35rem;
}
.target > :global(small) { grid-area: 2 / 1 / 3 / -1 }
.target > :global(input), .target > select { width: 100%; min-width: 0 }
.coverage :global(:is(td, th)) { padding-inline: 0.3rem; font-size: 0.8rem }
