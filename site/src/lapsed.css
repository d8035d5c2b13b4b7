/* A row's button goes under it, unless both fit. */
li { justify-content: end }
li > div { min-width: 7rem }
