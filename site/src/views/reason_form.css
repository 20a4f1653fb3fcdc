.reason { display: flex; flex-flow: row wrap; gap: 0.5rem; align-items: end }
.reason label { flex: 1 1 14rem }
.reason button { align-self: end }
