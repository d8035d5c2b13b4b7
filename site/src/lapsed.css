/* A row's button goes under it, unless both fit. */
li { flex-wrap: wrap }
li > div { flex-basis: 7rem }
