.paste { display: grid; grid-template-columns: minmax(0, 1fr); gap: 0.6rem; align-content: start }

.console {
  --code-min-height: 11rem;
  --code-max-height: 11rem;
  display: block;
  border: 0;
  border-radius: 14px;
  background: #17211f;
  padding: 0.4rem 0.6rem 0.6rem;
  text-align: start;
}

.console.dropping { outline: 3px dashed var(--shared) }

.tools { display: flex; align-items: center; gap: 0.25rem; margin-bottom: 0.3rem }
.tools label { flex: 1; padding-inline-start: 0.4rem }

.examples { display: flex; flex-wrap: wrap; align-items: center; gap: 0.3rem; font-size: 0.8rem }
.examples button { border: 1px solid var(--border); background: var(--sheet); border-radius: 1rem; padding-inline: 0.6rem; font-size: inherit }
.examples button:hover { border-color: var(--shared) }
