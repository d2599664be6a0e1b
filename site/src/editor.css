.editor { width: min(60rem, 100vw - 1.5rem); max-width: none; background: var(--panel) }
form { max-width: none }
.lists { display: grid; grid-template-columns: repeat(auto-fit, minmax(min(18rem, 100%), 1fr)); gap: 1rem }
.shot-list { display: grid; align-content: start; gap: 0.5rem }

textarea {
  height: min(18rem, 32dvh);
  field-sizing: fixed;
  font: 0.8125rem / 1.5 ui-monospace, "Liberation Mono", monospace;
}

.under { display: flex; align-items: start; justify-content: space-between; gap: 0.75rem }
.under p { font-size: 0.8125rem; overflow-wrap: anywhere }
.fill { margin-inline-end: auto }
