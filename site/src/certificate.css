.certificate {
  display: grid;
  justify-items: center;
  gap: 0.75rem;
  padding: 1.75rem clamp(1.25rem, 5vw, 3rem) 1.5rem;
  border: 1px solid var(--gold);
  outline: 3px double var(--gold);
  outline-offset: -9px;
  border-radius: 4px;
  background: var(--card);
  text-align: center;
}

.certificate > * { margin: 0; max-width: none }
.kind { font-size: 0.75rem; font-weight: 600; letter-spacing: 0.3em; text-transform: uppercase; color: var(--gold-text) }
.recipient { display: grid; font-size: 1.15rem }
.recipient small { font-size: 0.8125rem; color: var(--muted-foreground) }
.certificate > .citation { max-width: 36rem; font: 1.1rem/1.6 var(--font-heading) }
.signature { display: flex; flex-wrap: wrap; gap: 0 1rem; justify-content: space-between; width: 100%; color: var(--muted-foreground) }
