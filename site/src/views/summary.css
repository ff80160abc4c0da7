hgroup { outline: none }
.row button { flex: 1 }
