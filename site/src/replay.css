.screen::before { content: ""; position: absolute; inset: 0; box-shadow: inset 0 0 70px #14122b80 }

.caption {
  position: absolute;
  top: 10px;
  left: 10px;
  margin: 0;
  padding: 2px 12px;
  background: var(--gold);
  color: var(--ink);
  font-size: 0.8rem;
  font-weight: 800;
  letter-spacing: 0.1em;
  text-transform: uppercase;
  transform: skewX(-10deg);
}

.caption.theirs { background: var(--rival); color: white }

.transport { min-height: 52px }
.transport input { flex: 1; width: 4rem }
.play { min-width: 6rem }

.follow { gap: 4px }
.follow span { margin-right: 6px }
.follow button { min-width: 2rem; font-family: var(--font-letters); font-weight: 700 }
.follow small { color: inherit; font: 600 0.75rem var(--font-sans) }
.follow button[aria-pressed="true"] { background: #e0106a; color: white }
