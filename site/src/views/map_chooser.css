form { display: flex; flex-flow: row wrap; align-items: end; gap: 8px }
label { flex: 1 1 9rem }
form button { align-self: end }
