.bar { display: flex; height: 0.8rem; margin-block: 0.4rem; overflow: hidden; border-radius: 1rem; background: var(--accent) }
.safe { background: var(--success-mark) }
.risky { background: var(--destructive) }
