/* It keeps room for the usual messages, so that the stage never moves under the pointer. */
.caption { display: flex; align-items: center; gap: 0.75rem; height: 3.1rem; outline: none; }
p { margin: 0; font-size: clamp(1rem, 1.45vw, 1.15rem); line-height: 1.3; }

/* A list of slopes can be any length, so it scrolls once it has filled the gaps round the caption. */
.words { flex: 1; max-height: calc(100% + 1.3rem); padding-block: 0.1rem; overflow-y: auto; }

b { color: var(--brass); }
.paid-help { display: flex; }
button { padding-inline: 0.6rem; }

@media (max-width: 1250px) {
  button { flex-direction: column; gap: 0; height: auto; padding: 0.2rem 0.3rem; font-size: 0.85rem; }
}

@media (max-width: 760px) {
  .caption { height: 5.2rem; gap: 0.25rem; }
  .paid-help { flex-direction: column; justify-content: end; height: 5.6rem; }
  button { height: 50%; }
}

@media (max-width: 370px) {
  .caption { height: 6.5rem; }
}
