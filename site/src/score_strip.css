.strip { display: flex; gap: 2px; overflow: hidden; border-radius: 12px 12px 0 0; color: white }
ul, dl { display: flex; gap: 2px; margin: 0; padding: 0; list-style: none }
ul { flex: 1 }

li, dl div {
  display: grid;
  gap: 0;
  margin: 0;
  padding: 6px 12px;
  align-content: center;
  line-height: 1.2;
}

li { flex: 1 }
li b { font: 700 1.02rem var(--font-letters); letter-spacing: 0.03em }
li.ready { box-shadow: inset 0 -4px var(--gold) }

small, dt {
  color: inherit;
  font-size: 0.66rem;
  font-weight: 700;
  letter-spacing: 0.12em;
  text-transform: uppercase;
}

dl div { background: var(--salt); color: var(--ink); text-align: center }
dl .record { background: var(--gold) }
dl .rival { background: var(--rival); color: white }
dd { margin: 0; font-size: 1.45rem; font-weight: 800; line-height: 1.05 }

/* Smaller type keeps an order beside its word. If there's still no room, it goes underneath. */
@media (width < 1280px) {
  li, dl div { padding: 4px 8px }
  li b { font: 700 0.88rem var(--font-sans); letter-spacing: 0 }
}
