.row-link { color: var(--foreground); font: italic 1.05rem / 1.3 var(--font-heading); text-align: start; text-decoration: none; white-space: normal }
.below { display: flex; flex-wrap: wrap; align-items: center; justify-content: space-between; gap: 0.5rem 1rem; margin-top: 0.75rem }
