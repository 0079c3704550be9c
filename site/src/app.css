/* The page is no wider than lets the stage and its controls fit the window's height. */
.page {
  display: grid;
  gap: 0.9rem;
  max-width: clamp(68rem, (100dvh - 15rem) * 1.72 + 23.5rem, 110rem);
  margin-inline: auto;
  padding: 0.9rem 1.25rem;
  background: none;
}

header { display: flex; flex-wrap: wrap; align-items: center; gap: 0.5rem 1rem; }
h1 { margin: 0 auto 0 0; font-size: clamp(1.3rem, 2.4vw, 1.9rem); font-weight: normal; }
h1 em { color: var(--brass); }

main { display: grid; grid-template-columns: minmax(0, 1fr) 20rem; gap: 1.25rem; }
.workshop { display: grid; grid-template-columns: minmax(0, 1fr); gap: 0.7rem; align-content: start; }

@media (max-width: 1000px) {
  .page { padding-inline: 0.5rem; }
  main { grid-template-columns: minmax(0, 1fr); }
}
