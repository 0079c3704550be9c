.bench { display: flex; flex-wrap: wrap; align-items: center; justify-content: space-between; gap: 0.6rem 1rem; }
.tools { display: flex; align-items: center; gap: 0.35rem; }
output { min-width: 5.4rem; text-align: center; white-space: nowrap; }
output b { color: var(--brass); }

.tray { gap: 0; }
.tray span { margin-right: 0.3rem; }
.tray button { width: 2.3rem; min-width: 0; padding: 0.15rem; border-radius: 6px; cursor: grab; touch-action: none; }
.tray svg { display: block; width: 100%; height: auto; }
.tray button:hover { background: #fff2; }
.tray button[aria-pressed="true"] { background: #771c2c; box-shadow: inset 0 0 0 1px var(--brass); }

@media (max-width: 640px) {
  .bench { column-gap: 0; }
  .tray { order: 1; width: 100%; }
  .tray button { flex: 1; max-width: 3rem; }
}
