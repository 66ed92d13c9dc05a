.kinds { display: flex; flex-flow: row wrap; gap: 0.5rem }

.kinds label {
  position: relative;
  display: flex;
  align-items: center;
  gap: 0.4rem;
  padding: 0.4rem 0.8rem;
  border: 1px solid var(--border);
  border-radius: 2rem;
  cursor: pointer;
}

/* The whole chip stands in for its radio button. */
.kinds input { position: absolute; inset: 0; width: 100%; height: 100%; margin: 0; opacity: 0; cursor: inherit }
.kinds label:has(:checked) { border-color: var(--primary); background: var(--selected); color: var(--primary-text) }
.kinds label:has(:focus-visible) { outline: 2px solid var(--ring); outline-offset: 2px }
