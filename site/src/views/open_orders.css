.list li { flex-wrap: wrap }
.list li > div { flex: 1 1 20rem; white-space: normal }
.awaited { display: block; white-space: normal }
