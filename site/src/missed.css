.cards { --card-width: 20rem; overflow-wrap: anywhere }

/* An offer's button goes under it, unless both fit. */
.list :global(li > div) { min-width: 9rem }
