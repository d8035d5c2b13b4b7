.losses h3 { margin: 0 0 0.4rem; font-size: 1rem }

/* On a phone, each planting's badge goes under its name. */
@media (max-width: 30rem) {
  li > div.row { flex-flow: column; gap: 0; align-items: start }
  li :global(.badge) { margin-inline-start: var(--name-indent) }
}
