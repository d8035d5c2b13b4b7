.name { max-width: 9rem; overflow: hidden; text-overflow: ellipsis; white-space: nowrap }

nav a { position: relative }

.count {
  min-width: 1.2rem;
  padding-inline: 0.3rem;
  border-radius: 1rem;
  background: var(--primary);
  color: var(--primary-foreground);
  font-size: 0.75rem;
  line-height: 1.2rem;
  text-align: center;
}

@media (width < 48rem) {
  .count { position: absolute; top: 0.1rem; left: 55% }
}

/* A tablet keeps the navigation in the header, which then has no room for the names. */
@media (48rem <= width < 72rem) {
  header :global(.brand span), .name { display: none }
}

@media (48rem <= width < 58rem) {
  nav :global(svg) { display: none }
}
