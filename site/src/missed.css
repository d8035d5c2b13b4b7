.cards { --card-width: 20rem }

/* An offer's button goes under it, unless both fit. */
.list :global(li > div) { min-width: 9rem }
