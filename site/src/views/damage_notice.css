#damage { display: flex; align-items: center; justify-content: space-between; gap: 1rem; }
p { margin: 0; }
button { flex: none; }
