.page { max-width: 1560px; margin: auto; padding: 0 20px 16px; background: none }

/* These hold still for a save, as `animation.next_frame` does. */
.saving :global(:is(.confetti, .medal, .jaw)) { animation-play-state: paused !important }

header {
  display: flex;
  flex-wrap: wrap;
  gap: 6px 16px;
  align-items: center;
  justify-content: space-between;
  padding: 10px 0;
}

hgroup { display: flex; flex-wrap: wrap; gap: 0 18px; align-items: baseline }
h1 { margin: 0; font: 700 1.55rem var(--font-letters); color: var(--salt) }
h1 em { font-weight: 400; color: var(--gold) }
hgroup p { margin: 0; color: var(--muted-foreground); font-weight: 600 }
main { display: grid; grid-template-columns: minmax(0, 1fr) 300px; gap: 16px; outline: none }

#prospect {
  position: absolute;
  top: 0;
  left: 0;
  margin: 0;
  padding: 2px 12px;
  background: var(--gold);
  color: var(--ink);
  font-weight: 700;
}

@media (width < 1100px) {
  main { grid-template-columns: minmax(0, 1fr) }
}
