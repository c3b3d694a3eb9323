.procession { display: flex; align-items: center; gap: 1rem; color: inherit; text-decoration: none }
.procession:hover { border-color: var(--primary) }
.procession img { width: 2.5rem }
.procession hgroup { flex: 1; min-width: 0 }
