textarea { font: 1.07rem/1.45 var(--font-document) }
.task { display: flex; align-items: end; gap: 0.5rem }
.task label { flex: 1 }
.row { align-self: end; min-height: 2.15rem }
