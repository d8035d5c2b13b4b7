/* A row's button goes under it, unless both fit. */
li { flex-wrap: wrap; justify-content: end }
li > div { flex-basis: 7rem }
