.cards { --card-width: 15rem; gap: 0.75rem }
.card { padding: 0.8rem 0.6rem 0.8rem 1rem }
.card h2 { font-size: 1.15rem }
.card p { margin: 0 }
.alert { max-width: none }
