.topic { height: min(24rem, 62dvh); overflow-y: auto; padding-inline: 4px }
ol { display: grid; gap: 14px; margin: 0; font-size: 1.02rem }
b { color: var(--gold) }
p { margin-block: 10px }

.words {
  font-family: ui-monospace, monospace;
  font-size: 1rem;
  line-height: 1.8;
  word-spacing: 0.6em;
}
