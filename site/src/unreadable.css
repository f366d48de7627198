.unreadable { display: flex; flex-wrap: wrap; align-items: center; gap: 6px; border-radius: 0 }
.unreadable p { flex: 1 1 20rem; margin: 0; overflow-wrap: anywhere }
