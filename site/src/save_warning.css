/* It lies along the top of the sky, where it takes no room and there's nothing to cover. */
.save-warning { position: absolute; inset: 0 0 auto; z-index: 1; background: #ffdcd6 }

/* Once that has scrolled away, the window's foot is clear of the game, as it is of a dialog. */
.at-foot, :global(dialog) .save-warning { position: fixed; inset: auto 0 0 }

p {
  margin: 0;
  color: #8a0f06;
  font-size: calc(var(--warning-height) * 0.75);
  font-weight: 700;
  line-height: var(--warning-height);
  text-align: center;
}
