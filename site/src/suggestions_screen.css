.cards { --card-width: 20rem; align-items: stretch }
h3 { font-size: 1.1rem }

.route {
  display: flex;
  flex-wrap: wrap;
  gap: 0.3rem 0.6rem;
  align-items: center;
  padding: 0.5rem 0.75rem;
  border-radius: var(--radius);
  background: var(--straw);
  font-size: 0.9rem;
}

dl { display: grid; grid-template-columns: auto 1fr; gap: 0.2rem 1rem; margin: 0 }
dt { color: var(--muted-foreground) }
dd { margin: 0 }

ul.cards { gap: 0.6rem 1rem; padding: 0; list-style: none }
li > div { flex: 1 1 min-content; min-width: 0 }
li > div :global(*) { max-width: 100% }
li small { margin-inline-start: var(--name-indent) }
li > button { flex: none; background: var(--card) }

li {
  display: flex;
  flex-wrap: wrap;
  gap: 0.5rem;
  justify-content: space-between;
  align-items: center;
  margin: 0;
  padding: 0.6rem 0.9rem;
  border-radius: var(--radius);
  background: var(--straw);
}
