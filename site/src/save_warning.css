/* It's slim on a phone, upright or on its side, where there's little sky above the letters. */
:global(:root) { --warning-height: 1rem }

@media (width >= 760px) and (height > 500px) {
  :global(:root) { --warning-height: 1.5rem }
}

/* It lies along the top of the sky, where it takes no room and there's nothing to cover. */
.sky-top, .save-warning { position: absolute; inset: 0 0 auto }
.save-warning { z-index: 1; background: #ffdcd6 }

/* Once that has scrolled away, the window's foot is clear of the game, as it is of a dialog. */
.at-foot { position: fixed; inset: auto 0 0 }

p {
  margin: 0;
  color: #8a0f06;
  font-size: calc(var(--warning-height) * 0.75);
  font-weight: 700;
  line-height: var(--warning-height);
  text-align: center;
}

/* A caption in the sky goes under it. */
.sky-top + :global(p) { translate: 0 var(--warning-height) }

/* So do the toasts, where phones.css has them in the sky. Each has 8 pixels of margin on top. */
:global(.under-warning) { --toasts-drop: calc(var(--warning-height) - 8px) }
