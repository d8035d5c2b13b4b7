.portrait {
  --gap: 0.5rem;
  display: flex;
  gap: clamp(1rem, 3vw, 2rem);
  align-items: center;
  padding: clamp(1rem, 3vw, 2rem);
  border-radius: calc(var(--radius) * 1.6);
  background: var(--straw);
  overflow-wrap: anywhere;
}

.portrait > .stack { flex: 1 }
.columns { --column-width: 19rem }
