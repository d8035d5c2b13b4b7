li { flex-wrap: wrap }
li > label { display: flex; flex: 1 1 0; gap: 0.6rem; align-items: center; min-width: 0; overflow-wrap: anywhere }
li .row { --gap: 0 0.5rem }
.amount { flex: none; width: 5.5rem; text-align: end }
li :global(.field-error) { flex-basis: 100% }
