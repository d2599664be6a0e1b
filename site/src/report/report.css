.report { display: grid; grid-template-columns: minmax(0, 1fr); gap: 1rem; margin-top: 1.25rem }
