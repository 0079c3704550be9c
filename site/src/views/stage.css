.proscenium { display: grid; grid-template-columns: minmax(0, 1fr); }

svg {
  display: block;
  grid-area: 1 / 1;
  width: 100%;
  /* A finger on the stage doesn't scroll the page, so the stage must never fill the window. */
  max-width: calc((100svh - 3rem) * 1000 / 580);
  margin-inline: auto;
  border-radius: 10px;
  box-shadow: 0 18px 50px #0009;
  font-size: 18px;
  text-anchor: middle;
  touch-action: none;
  -webkit-user-select: none;
  user-select: none;
}

.offstage { visibility: hidden; }
.solved { touch-action: auto; }
.solved .drapes { translate: 0 -600px; visibility: hidden; animation: rise 1.5s ease-in; }
.solved .valance { translate: 0 -70px; animation: rise 1s 2.6s ease-in backwards; }

@keyframes rise { from { translate: 0 0; visibility: visible; } }

/* The drawing shrinks to fit a phone, so its lettering has to grow. */
@media (max-height: 420px) {
  svg { font-size: 22px; }
}

@media (max-width: 640px) {
  svg { font-size: 30px; }
}
