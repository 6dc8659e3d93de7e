.verdict {
  display: flex;
  flex-wrap: wrap;
  gap: 0.75rem 2rem;
  padding: 1rem 1.25rem;
  border: 1px solid var(--border);
  border-radius: 12px;
  background: var(--sheet);
}

.verdict > div { flex: 3 1 13rem }
.verdict > .survey { flex-grow: 6 }
.verdict > .suggestion { flex: 7 1 18rem; min-width: 0 }

.verdict h2 {
  margin: 0;
  color: var(--muted-foreground);
  font: 650 0.8rem var(--font-sans);
  letter-spacing: 0;
  overflow-wrap: anywhere;
}

.verdict .muted { font-size: 0.8rem }
.together { flex-basis: 100% }
.misplaced { font: 700 2rem/1.35 var(--font-heading) }

.survey { outline: 0 }
.survey .row { margin-top: 0.5rem }
.survey progress { flex: 1; width: 0 }

.histogram {
  display: flex;
  align-items: end;
  gap: 1px;
  height: 2.6rem;
  margin-top: 1.6rem;
  border-bottom: 1px solid var(--input);
}

.histogram span {
  position: relative;
  flex: 1;
  background: color-mix(in srgb, var(--input) 45%, transparent);
}

.histogram .yours { z-index: 1; background: var(--primary-text) }

.histogram .yours::after {
  content: "yours\A▾";
  position: absolute;
  bottom: 100%;
  left: 50%;
  translate: -50%;
  color: var(--primary-text);
  font: 650 0.72rem/0.9 var(--font-sans);
  text-align: center;
  white-space: pre;
}

.axis {
  display: flex;
  justify-content: space-between;
  color: var(--muted-foreground);
  font-size: 0.72rem;
}

.suggestion { display: grid; gap: 0.4rem; outline: 0 }
.settled { display: flex; align-items: center; gap: 0.5rem; color: var(--gain); font-weight: 600 }
