.cards { --card-width: 20rem; overflow-wrap: anywhere }

/* An offer's button goes under it, unless both fit. */
.list :global(li) { flex-wrap: wrap }
.list :global(li > div) { flex-basis: 9rem }
