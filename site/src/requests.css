.about { flex: 1 1 18rem }
.about p { margin: 0.2rem 0 0 }
li { flex-wrap: wrap }
