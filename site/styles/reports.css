.report { display: grid; grid-template-columns: minmax(0, 1fr); gap: 0.35rem; margin-top: 0.5rem }
.report p { max-width: 50rem }
.report td { height: auto; padding-block: 0.4rem }
.report tr:has(.total) td { border-top: 1px solid var(--input); border-bottom: 3px double var(--input) }
.equations { margin: 0; padding: 0; line-height: 1.9; list-style: none }
