/* The page is no wider than lets the stage and its controls fit the window's height. */
.page {
  display: grid;
  gap: 0.9rem;
  max-width: clamp(71rem, (100dvh - 15rem) * 1.72 + 23.5rem, 110rem);
  margin-inline: auto;
  padding: 0.9rem 1.25rem;
  background: none;
}

header { display: flex; flex-wrap: wrap; align-items: center; gap: 0.5rem 1rem; }
h1 { margin: 0 auto 0 0; font-size: clamp(1.3rem, 2.4vw, 1.9rem); font-weight: normal; }
h1 em { color: var(--brass); }

main { display: grid; grid-template-columns: minmax(0, 1fr) 20rem; gap: 1.25rem; }
#workshop { display: grid; grid-template-columns: minmax(0, 1fr); gap: 0.7rem; align-content: start; }

@media (max-width: 1000px) {
  .page { padding-inline: 0.5rem; }
  main { grid-template-columns: minmax(0, 1fr); }
}

/* A phone shows only the icons, and leaves the words for screen readers. */
@media (max-width: 640px) {
  header { gap: 0; }
  header button { padding-inline: 0.6rem; }
  header span { position: absolute; width: 1px; overflow: hidden; clip-path: inset(50%); }
}
