.report { display: grid; grid-template-columns: minmax(0, 1fr); gap: 0.35rem; margin-top: 0.5rem }
.report p { max-width: 50rem }
.report td { height: auto; padding-block: 0.4rem }

.report tr:has(.total) td {
  border-top: 1px solid var(--input);
  border-bottom: 3px double var(--input);
}

.equations { margin: 0; padding: 0; line-height: 1.9; list-style: none }
.equations, .words { overflow-wrap: break-word }

.statement { min-width: 0 }
.statement > :not(header) { margin-top: 1.1rem }

.statement header {
  display: flex;
  flex-wrap: wrap;
  align-items: end;
  justify-content: space-between;
  gap: 0 1rem;
  padding-bottom: 0.6rem;
  border-bottom: 2px solid;
}

.statement header :is(h2, b) {
  margin: 0;
  font: 700 1.7rem var(--font-heading);
  overflow-wrap: anywhere;
}

.statement header p { font-size: 0.75rem; letter-spacing: 0.08em; text-transform: uppercase }
.statement .coverage { margin-top: 0.5rem; font-weight: 600; overflow-wrap: anywhere }
.statement table { font-size: 0.8rem }
.statement :is(th, td):nth-child(-n + 2) { white-space: normal }

/* A name may break anywhere. The second column has figures, so only a word too long for it does. */
.statement td:first-child { min-width: 6rem; overflow-wrap: anywhere }
.statement :is(th, td):nth-child(2) { max-width: 10rem; overflow-wrap: break-word }

.statement footer { color: var(--muted-foreground); font-size: 0.8rem }

@media screen {
  .statements {
    display: grid;
    grid-template-columns: minmax(0, 52rem);
    justify-content: center;
    gap: 1.5rem;
    padding: clamp(0.25rem, 2vw, 2rem);
    border-radius: var(--radius);
    background: var(--well);
  }

  .statement {
    padding: clamp(0.75rem, 3.5vw, 3rem);
    background: var(--sheet);
    box-shadow: 0 1px 4px #0003;
  }
}

/* While the statements show, they're all that's printed, each on a sheet of its own. */
@media print {
  body { --sheet: white }

  .toolbar, .largest-first, .page .panel-top, [role="tablist"],
  .page:has(.statements) > :not(.details) {
    display: none;
  }

  main.page, .page .details, .page .panel { display: block; padding: 0; border: 0 }
  .statement + .statement { break-before: page }
  .statement td { padding-block: 0.25rem }
}
