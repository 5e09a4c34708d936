.ways-out button { flex: 1 }
