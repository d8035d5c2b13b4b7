li { flex-wrap: wrap; align-items: center }
li > label { display: flex; flex: 1 1 0; gap: 0.6rem; align-items: center; min-width: 0 }
.named { display: grid; justify-items: start }
.amount { flex: none; width: 5.5rem; text-align: end }
li :global(.field-error) { flex-basis: 100% }

/* The total sticks to the dialog's edge, past its padding, and a focused row stops clear of it. */
.total { position: sticky; inset-block: calc(-6 * var(--spacing)); z-index: 1; display: flex; flex-wrap: wrap; gap: 0 1rem; justify-content: space-between; margin: 0; padding: 0.6rem 0.8rem; border-radius: var(--radius); background: var(--straw) }
li input { scroll-margin-top: 5rem }
