select { width: auto; max-width: 100% }
.card h2 { color: var(--muted-foreground); font-size: 1rem }
.card li { font-size: 1.375rem }
.card small { font-size: .875rem }
.card .list, .card li { border: 0; padding-block: .125rem }
.next { border-color: var(--gilt); box-shadow: inset 0 4px var(--gilt) }
section { align-content: start }
.named small { white-space: normal }
