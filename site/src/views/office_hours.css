.with-button { display: flex; align-items: end; gap: 0.6rem }
.with-button label { flex: 1; min-width: 0; margin: 0 }
.with-button button { align-self: end }
.week { display: grid; gap: 0.35rem }
.day { display: grid; grid-template-columns: 6rem minmax(0, 1fr); align-items: center; margin: 0 }
.day input { grid-area: 1 / 2; font-variant-numeric: tabular-nums }
.holidays { margin: 0; outline: none }
.new-holiday { display: grid; grid-template-columns: repeat(2, minmax(0, 1fr)); gap: 0.6rem }
.new-holiday button { grid-column: 1 / -1; justify-self: stretch }
