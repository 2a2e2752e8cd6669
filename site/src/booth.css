aside {
  display: flex;
  flex-direction: column;
  gap: 12px;
  padding: 14px;
  border-radius: 12px;
  background: var(--panel);
}

h2, h3, p, ol, li { margin: 0 }

.commentator { display: flex; gap: 12px; align-items: center }
svg { width: 72px; border-radius: 50% }
h2 { font: 700 1.1rem var(--font-letters) }
h2 small { display: block; font: 0.85rem/1.6 var(--font-sans); color: var(--muted-foreground) }

#remark {
  position: relative;
  padding: 12px 14px;
  border-radius: 12px;
  background: var(--salt);
  color: var(--ink);
  font-size: 1rem;
  line-height: 1.45;
}

#remark::before {
  content: "";
  position: absolute;
  top: -6px;
  left: 29px;
  width: 14px;
  height: 14px;
  background: inherit;
  rotate: 45deg;
}

h3 {
  margin-top: 6px;
  font-size: 0.72rem;
  letter-spacing: 0.14em;
  text-transform: uppercase;
  color: var(--gold);
}

/* A reversed column starts out scrolled to its end, where the latest crossing is. */
.plays { display: flex; flex-direction: column-reverse; max-height: 16rem; overflow-y: auto }
ol { display: grid; gap: 5px; padding: 0; counter-reset: play }

.play {
  display: grid;
  grid-template-columns: 1.3rem 1fr 1fr;
  gap: 4px;
  align-items: center;
  counter-increment: play;
}

.play::before { content: counter(play); font-weight: 700; color: var(--muted-foreground) }

.change {
  padding: 4px 0;
  border-radius: 5px;
  color: white;
  font-size: 0.8rem;
  text-align: center;
  white-space: nowrap;
}

/* Beside the picture, the box takes the picture's height however long its list grows. */
@media (width >= 1100px) {
  aside { contain: size }
  .plays { max-height: none }
}

@media (prefers-reduced-motion: no-preference) {
  .jaw { animation: talk 0.16s 10 alternate }
}

@keyframes talk {
  to { translate: 1px 5px }
}
