@import "stet/look";
@import "./styles/board.css";
@import "./styles/verdict.css";
@import "./styles/trace.css";
@import "./styles/figures.css";
@import "./styles/reports.css";

@palette { color: #1f5f6b; gray: warm }

:root {
  --radius: 8px;
  --font-heading: "Iowan Old Style", Charter, "Palatino Linotype", Georgia, serif;
  --paper: light-dark(#f6f3ec, #100f0e);
  --well: light-dark(#ebe6db, #191816);
  --sheet: light-dark(#fffefb, #211f1d);
  --gain: light-dark(#11734b, #6fd3a0);
  --loss: light-dark(#b53a26, #ff9b85);
}

/* A department's color goes by its position. Green and red are kept for gains and losses. */
.tone-0 { --hue: light-dark(#2f6fc0, #6ea6ee) }
.tone-1 { --hue: light-dark(#b8508f, #e58cc1) }
.tone-2 { --hue: light-dark(#d2921c, #e9b652) }
.tone-3 { --hue: light-dark(#7358c4, #a893ee) }
.tone-4 { --hue: light-dark(#1a9aa3, #55c8d0) }
.tone-5 { --hue: light-dark(#8d6240, #c49a76) }
.tone-6 { --hue: light-dark(#8a9a2b, #b9c95c) }
.tone-7 { --hue: light-dark(#52627a, #9aa9c0) }

.gains { --effect: var(--gain) }
.loses { --effect: var(--loss) }

@media screen {
  html, body { background: var(--paper) }
}

.page {
  display: grid;
  grid-template-columns: minmax(0, 1fr);
  gap: 1.25rem;
  max-width: 90rem;
  margin: 0 auto;
  padding: 1.25rem clamp(0.75rem, 2vw, 2rem) 4rem;
  font-variant-numeric: tabular-nums;
}

.page p { margin-bottom: 0 }

.masthead {
  display: flex;
  flex-wrap: wrap;
  align-items: center;
  justify-content: space-between;
  gap: 0.75rem;
}

.masthead h1 { font-size: 1.7rem }

/* The figures are entered far down the page, so this stays in sight. */
.alert.unsaved { position: sticky; top: 0.5rem; z-index: 5 }

/* The question about a file's teams has their names in it. */
dialog h2 { overflow-wrap: anywhere }

/* Scrolling to a form's refusal brings the form's title along. */
#form-problem { overflow-wrap: anywhere; scroll-margin-block: 5rem 1rem }

.chips { line-height: 1.9 }

.party {
  padding: 0.1rem 0.4rem;
  border-left: 3px solid var(--hue, var(--foreground));
  border-radius: 4px;
  background: color-mix(in srgb, var(--hue, var(--input)) 15%, transparent);
  font-size: 0.8rem;
  white-space: nowrap;
}

:is(.chips, .equations, .routes) .party {
  display: inline-block;
  max-width: 100%;
  line-height: 1.25;
  white-space: normal;
  overflow-wrap: anywhere;
}

.details {
  --background: var(--sheet);
  padding: 0.5rem clamp(0.75rem, 2vw, 1.25rem) 1.25rem;
  border: 1px solid var(--border);
  border-radius: 12px;
  background: var(--sheet);
}

.details tr { --row-background: var(--sheet) }
.details th { background: var(--sheet) }

.panel {
  display: grid;
  grid-template-columns: minmax(0, 1fr);
  gap: 1rem;
  margin: 0;
  padding-top: 1rem;
}

.panel h3 { margin: 0; font: 700 1.15rem var(--font-heading) }

.panel-top {
  display: flex;
  flex-wrap: wrap;
  align-items: center;
  justify-content: space-between;
  gap: 0.75rem;
}

label.inline {
  display: flex;
  align-items: center;
  gap: 0.5rem;
  max-width: 100%;
  white-space: nowrap;
}

label.inline select { min-width: 0 }
.period-note { overflow-wrap: anywhere }

@media (max-width: 50rem) {
  .toolbar { gap: 0 }
  .details [role="tablist"] { gap: 0.75rem }
  .details [role="tab"] { font-size: 0.82rem }
}
