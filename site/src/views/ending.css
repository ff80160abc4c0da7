hgroup { outline: none }
.row :global(button) { flex: 1 }
