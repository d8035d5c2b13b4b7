.portrait {
  --gap: 0.5rem;
  display: flex;
  flex-wrap: wrap;
  gap: clamp(1rem, 3vw, 2rem);
  align-items: center;
  padding: clamp(1rem, 3vw, 2rem);
  border-radius: calc(var(--radius) * 1.6);
  background: var(--straw);
}

/* The name goes under the picture if one of its words wouldn't fit beside it. */
.portrait > .stack { flex: 1 1 min-content }
.columns { --column-width: 19rem }
