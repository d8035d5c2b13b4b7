.scene {
  display: grid;
  grid-template-columns: minmax(0, 5fr) minmax(0, 3fr);
  overflow: hidden;
  border: 1px solid var(--border);
  border-radius: calc(var(--radius) * 1.6);
  background: var(--card);
}

.sky {
  display: flex;
  flex-direction: column;
  justify-content: end;
  align-items: center;
  background: var(--sky);
}

.prompt { margin: 0.9rem 1rem auto; font-size: 0.875rem; text-align: center }
.peak { display: block; width: 60%; height: auto; margin: 0.8rem 0 -1px }

/* The border along the bottom is the terrace's stone wall. */
.terrace {
  display: flex;
  flex-wrap: wrap;
  gap: 0.2rem 0.8rem;
  justify-content: space-between;
  align-items: center;
  min-height: 4.6rem;
  padding: 0.6rem 1.4rem;
  border-bottom: 6px solid #8b7a63;
  border-radius: 2.2rem 2.2rem 0 0;
  color: #22260f;
  text-align: start;
}

button.terrace:hover { filter: brightness(1.05); cursor: pointer }
.terrace:focus-visible { outline-offset: -3px }

.example-hit { width: 78% }
.example-spared { width: 100%; background: hsl(90 42% 72%) }

.terrace[aria-pressed=true], .example-hit {
  background-image: repeating-linear-gradient(135deg, #f6fbff 0 9px, #e2eff9 9px 18px);
  box-shadow: inset 0 0 0 3px #9c2449;
}

.words { display: grid }
.words small { display: flex; gap: 0.3rem; align-items: center; color: inherit }
.crop { display: flex; flex-wrap: wrap; gap: 0.15rem; align-items: center }

.outcome { align-content: start; padding: 1.5rem }
.outcome ul { max-height: 17rem; overflow-y: auto }

@media (width < 48rem) {
  .scene { grid-template-columns: minmax(0, 1fr) }
  .terrace { padding-inline: 1rem }
  .crop :global(.tuber) { width: 1.9rem }
}
