/* The height is held steady, so that the controls below don't move as the sentences change. */
.advice { display: flex; flex-direction: column; gap: 6px; min-height: 28em }

/* On a narrower screen, the controls aren't below. */
@media (max-width: 1240px) {
  .advice { min-height: 22em }
}
