.stats { grid-template-columns: repeat(3, 1fr) }

.shelf { display: grid; grid-template-columns: repeat(auto-fill, minmax(min(7.5rem, 30%), 1fr)); gap: 0.6rem; padding: 0; list-style: none }
.shelf li { margin: 0 }

.shelf a {
  display: grid;
  gap: 0.4rem;
  justify-items: center;
  align-content: start;
  height: 100%;
  padding: 0.8rem 0.4rem;
  border-radius: var(--radius);
  background: var(--straw);
  color: inherit;
  font-size: 0.875rem;
  line-height: 1.25;
  text-align: center;
  text-decoration: none;
}

.shelf a:hover { background: var(--selected) }
