/* The selling teams go below the columns when there isn't room for both side by side. */
.board {
  --least-column: 8.9rem;
  --least-gap: 1rem;
  display: flex;
  flex-wrap: wrap;
  gap: 0.75rem;
}

.board h2 {
  margin: 0;
  font: 650 0.92rem/1.3 var(--font-sans);
  letter-spacing: 0;
  overflow-wrap: anywhere;
}

/* It shares the periods' row, so it takes no height from the board, and stands a little apart. */
.largest-first { margin-left: 1rem }

.ranks {
  --least-width: calc(
    var(--columns) * var(--least-column) + (var(--columns) + 1) * (var(--least-gap) + 2px)
  );
  position: relative;
  display: flex;
  flex: 2 1 var(--least-width);
  flex-direction: column;
  gap: 0.5rem;
  min-width: 0;
}

.lanes { position: relative; display: flex; flex: 1; min-height: 20rem; overflow-x: auto }

/* If the columns don't fit, there's room above them for the counts, so nothing moves when they come. */
.lanes { margin-top: clamp(0rem, (var(--least-width) - 100%) * 9999, 2.5rem) }
.more-columns { position: absolute; inset: 0 0 auto; display: flex; outline: 0 }
.more-columns .later { margin-left: auto }

.lane { display: flex; flex-direction: column; border-radius: 12px }
.lane ul { flex: 1; align-content: start }
.rank { flex: 1 0 var(--least-column); min-width: 0; padding: 0.3rem; background: var(--well) }

.lane-title {
  display: flex;
  justify-content: space-between;
  padding: 0.25rem 0.35rem 0.45rem;
  color: var(--muted-foreground);
  font-size: 0.78rem;
  font-weight: 650;
}

.lane-title span { font-weight: 400 }

/* A gap keeps its width when a card is over it, so that nothing moves under the pointer. */
.between {
  flex: 0 1 1.6rem;
  min-width: var(--least-gap);
  margin: 0 1px;
  padding-top: 0.3rem;
  border: 1px dashed transparent;
}

.between .lane-title { justify-content: center; opacity: 0.5 }
.holding .between { border-color: var(--input) }

.barred {
  --stripe: color-mix(in srgb, var(--loss) 16%, transparent);
  background-image: repeating-linear-gradient(135deg, var(--stripe) 0 2px, transparent 2px 9px);
}

.hint {
  display: flex;
  align-items: center;
  gap: 0.5rem;
  padding: 0 1.75rem;
  color: var(--muted-foreground);
}

.holding .hint {
  position: sticky;
  bottom: 0;
  background: var(--paper);
  color: var(--foreground);
  font-weight: 600;
}

.refusing .hint { color: var(--loss) }

/* The card fills its row, and the row's handle lies over its corner. */
.lane .sortable-row {
  display: grid;
  grid-template-columns: minmax(0, 1fr);
  align-items: start;
  padding: 0;
  border: 0;
  background: var(--sheet);
}

.rank li { max-width: 18rem }
.lane .sortable-row > * { grid-area: 1 / 1 }
.lane .sortable-handle { z-index: 1; justify-self: end; margin: 3px 0 0 }
.lane .sortable-gap { background: color-mix(in srgb, var(--primary) 45%, transparent) }
.barred .sortable-gap { background: color-mix(in srgb, var(--loss) 45%, transparent) }
.refusing .lifted { outline: 2px solid var(--loss) }

.department {
  padding: 0.5rem 0.6rem;
  border-top: 4px solid var(--hue);
  border-radius: var(--radius);
  background: color-mix(in srgb, var(--hue) 7%, var(--sheet));
  box-shadow: 0 1px 2px #0002;
  font-size: 0.78rem;
}

.department h2 { padding-right: 1.25rem }
.uncharged { min-height: 2lh; line-height: 1.3 }
.department dl { margin: 0.4rem 0 0.3rem }
.department dl div { display: flex; flex-wrap: wrap; justify-content: space-between }
.department dt, .uncharged { color: var(--muted-foreground); font-size: inherit; font-weight: 400 }
.department dd { margin: 0 0 0 auto }

.department .passes {
  margin-top: 0.25rem;
  padding-top: 0.25rem;
  border-top: 1px solid var(--border);
}

.department .passes dd { width: 100%; font-size: 0.95rem; font-weight: 650 }
.department .passes .long { font-size: 0.78rem }

/* The sum of several periods can run to hundreds of billions. */
.department .passes .vast { font-size: 0.7rem }

.teams {
  display: flex;
  flex: 1 1 18.5rem;
  flex-direction: column;
  padding: 0.3rem;
  border-radius: 12px;
  background: light-dark(#dce8e7, #1a2729);
}

.teams ul {
  display: grid;
  grid-template-columns: repeat(auto-fit, minmax(min(17.5rem, 100%), 1fr));
  gap: 0.3rem;
  margin: 0;
  padding: 0;
  list-style: none;
}

.team {
  display: grid;
  grid-template-columns: minmax(0, 1fr) minmax(8.5rem, max-content);
  align-items: center;
  gap: 0.2rem 0.5rem;
  margin: 0;
  padding: 0.6rem 0.7rem;
  border-radius: var(--radius);
  background: var(--sheet);
}

.final, .effect { text-align: end }
.effect { color: var(--effect, var(--muted-foreground)); font-size: 0.8rem; font-weight: 600 }

.seesaw { position: relative; height: 0.75rem; border-radius: 2px; background: var(--well) }

.seesaw span {
  position: absolute;
  inset-block: 0;
  background: var(--effect);
  transition: width 0.25s;
}

.seesaw::after {
  content: "";
  position: absolute;
  inset: -2px auto -2px 50%;
  border-left: 1px solid var(--foreground);
}

.gains .seesaw span { right: 50%; min-width: 2px }
.loses .seesaw span { left: 50%; min-width: 3px }

.balance {
  width: min(100%, 26rem);
  margin: auto 0 0 auto;
  padding: 0.6rem 0.7rem 0.4rem;
  font-size: 0.8rem;
}

.balance span { display: flex; justify-content: space-between }

/* With many teams, they close up, and the verdict takes the height that the columns don't need. */
.board:has(.verdict) .teams ul { row-gap: 0.2rem }
.board:has(.verdict) .team { row-gap: 0; padding-block: 0.25rem; line-height: 1.3 }
.board:has(.verdict) .lanes { flex: none }
.board .verdict { flex: 1; align-content: center }
.board .histogram { height: 6rem }

@media (max-width: 50rem) {
  .board { --least-gap: 1.25rem }
  .ranks { flex-basis: 100% }
  .lanes { min-height: 0 }
  .between { flex-basis: 1.25rem }
  .hint { min-height: 3lh; padding: 0 }
}
