.notebook {
  display: flex;
  flex-direction: column;
  gap: 0.85rem;
  padding: 1rem 1.15rem;
  border-radius: 4px 10px 10px 4px;
  background: linear-gradient(90deg, #0002, #0000 0.8rem), var(--paper);
  color: var(--ink);
}

h2, h3, p, ul { margin: 0; }
h2 { font-size: 1.6rem; }
header p, small, .blank { color: #6d5a43; }
.blank { font-size: 0.95rem; font-style: italic; }

h3 {
  display: flex;
  align-items: baseline;
  justify-content: space-between;
  margin-bottom: 0.45rem;
  border-bottom: 1px solid #cdbb98;
  font-size: 1.05rem;
}
h3 small { font-size: 0.85rem; font-style: italic; font-weight: normal; }

ul { display: grid; grid-template-columns: repeat(auto-fill, minmax(4.1rem, 1fr)); gap: 0.25rem; padding: 0; list-style: none; }

.entry {
  display: flex;
  align-items: center;
  justify-content: space-between;
  gap: 0;
  width: 100%;
  min-height: 1.75rem;
  padding: 0 0.3rem;
  border: 1px solid #cdbb98;
  border-radius: 5px;
  background: #fffaf0;
  font-size: 1rem;
  white-space: nowrap;
}
.entry small { font-size: 0.8rem; }
.entry:hover:enabled { border-color: var(--ink); }
.entry:disabled { opacity: 1; }
.entry:disabled :global(svg) { visibility: hidden; }
.entry[aria-pressed="true"] { border-color: var(--dark-brass); background: var(--brass); }
.other-points, form { display: flex; flex-wrap: wrap; align-items: center; gap: 0.25rem; }
.other-points { margin-top: 0.35rem; }
form { flex-direction: row; margin: 0 auto 0 0; }
input { width: 2.5rem; min-height: 1.75rem; padding: 0 0.2rem; border-color: #cdbb98; background: #fffaf0; text-align: center; }
.other-points .entry { width: auto; gap: 0.2rem; }
form .entry:disabled { opacity: 0.5; }
.lines .entry, .other-points > .entry:not([aria-pressed="true"]) { border-color: #9cc3ca; background: #dff2f3; }
.weights { grid-template-columns: repeat(auto-fill, minmax(5.6rem, 1fr)); }
.weights .entry { border-color: #cfa752; background: #fbe9bb; }

.primary { min-height: 2.6rem; background: #771c2c; color: var(--chalk); font-size: 1.1rem; }
.primary:disabled { background: #e3d5b6; color: #6d5a43; opacity: 1; }
.primary:hover:enabled { background: #922437; }

@media (pointer: coarse) {
  .entry { min-height: 2.5rem; }
}
