.about { flex: 1 1 18rem }
.about p, .about small { margin: 0; margin-inline-start: var(--name-indent) }
