.verdict-card {
  display: grid;
  gap: 0.15rem;
  width: 100%;
  color: var(--foreground);
  text-align: start;
  white-space: normal;
}
.verdict-card .row { --gap: 0.25rem; justify-content: space-between; overflow-wrap: anywhere }
.count { font-size: 1.3rem; font-weight: 650; font-variant-numeric: tabular-nums; line-height: 1.4 }
small { color: var(--muted-foreground); font-weight: 400 }
