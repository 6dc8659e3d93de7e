.figures td { padding-block: 0.3rem }
.figures .input { display: inline-flex; width: 10.5rem; padding-inline: 0.5rem }

.figures input {
  width: 100%;
  min-width: 0;
  padding-inline: 0 0.3rem;
  text-align: end;
  font-variant-numeric: tabular-nums;
}

.figures .input small {
  flex: none;
  max-width: 4rem;
  color: var(--muted-foreground);
  overflow: hidden;
  text-overflow: ellipsis;
}

.figures .cost {
  border-color: var(--hue);
  background: color-mix(in srgb, var(--hue) 10%, var(--sheet));
}

.figures .cost input { font-weight: 650 }
.figures button { margin-left: -0.6rem }
.figures button svg { width: 0.8rem; color: var(--muted-foreground) }

.fields {
  display: grid;
  grid-template-columns: repeat(auto-fit, minmax(8rem, 1fr));
  align-items: end;
  gap: 0.6rem;
}

.fields label { margin: 0; overflow-wrap: anywhere }
.fields input { width: 100%; min-width: 0 }
.remove { margin-right: auto }

/* The pinned names have to leave room for the fields. */
@media (max-width: 50rem) {
  .figures button {
    width: 7rem;
    height: auto;
    justify-content: start;
    text-align: start;
    white-space: normal;
  }
}
