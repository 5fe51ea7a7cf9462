.records {
  --background: var(--cream);
  --card: var(--cream);
  --border: #d9c59c;
  --muted: #ecdcb9;
  --accent: #ecdcb9;
  grid-area: records;
  contain: size;
  display: flex;
  flex-direction: column;
  min-height: 22rem;
  overflow: hidden;
  border-radius: 12px;
  background: var(--cream);
  box-shadow: inset 0 0 60px #b9904e40;
  color: var(--ink);
}

.tabs { flex: none; margin: 0; padding-inline: 1rem; }
.leaf { display: flex; flex: 1; flex-direction: column; gap: 0; min-height: 0; margin: 0; padding: 0; }
.frame { container-type: size; position: relative; flex: 1; }
.blank { display: grid; gap: 0.8rem; margin-block: auto; padding: 1rem 1.4rem; overflow: auto; }
.blank > * { margin: 0; }
.blank p { font: italic 1.05rem var(--font-heading); }
h3 { font-size: 1.25rem; }

.sum {
  display: flex;
  align-items: center;
  justify-content: center;
  gap: 0 3.5%;
  min-height: 3.7rem;
  margin: 0;
  border-top: 1px solid var(--border);
  font-size: 0.75rem;
  text-align: center;
}

.sum b { display: block; color: var(--silk, var(--ink)); font: 700 1.5rem / 1.1 var(--font-heading); white-space: nowrap; }
