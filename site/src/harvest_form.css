form { overflow-wrap: anywhere }
li { flex-wrap: wrap; align-items: center }
li > label { display: flex; flex: 1 1 0; gap: 0.6rem; align-items: center; min-width: 0 }
.named { display: grid; justify-items: start }
.amount { flex: none; width: 5.5rem; text-align: end }
li :global(.field-error) { flex-basis: 100% }
