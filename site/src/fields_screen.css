/* On a phone, each planting's badge goes under its name. */
@media (max-width: 30rem) {
  li > .row { display: grid; gap: 0; justify-items: start }
  li :global(.badge) { margin-inline-start: 3.2rem }
}
