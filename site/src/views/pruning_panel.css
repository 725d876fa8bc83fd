.cut { color: var(--red-ink) }
