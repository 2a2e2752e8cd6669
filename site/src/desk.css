.planning, .previews, .onward { display: flex; gap: 10px }
.previews { flex: 1; min-height: 52px; align-items: stretch }
.prompt { margin: 0; align-self: center; padding-inline: 8px; font-size: 1.08rem }

.preview {
  display: flex;
  flex: 1;
  flex-wrap: wrap;
  gap: 0 10px;
  align-items: center;
  margin: 0;
  padding: 2px 14px;
  border-left: 8px solid;
  border-radius: 8px;
  background: var(--studio);
}

.was { font-family: var(--font-letters); color: var(--muted-foreground) }
.preview b { font: 700 1.6rem var(--font-letters); letter-spacing: 0.06em }
.traded { color: var(--gold); text-decoration: underline 2px; text-underline-offset: 4px }
.preview small { margin-left: auto; font-weight: 700; color: #7fe3b4 }
.refused small, .refused .traded { color: #ff9b8f }
.big { height: auto; min-height: 52px; padding-inline: 28px; font-size: 1.15rem; font-weight: 800 }
.tools .end + .end { margin-inline-start: 0 }

@media (width < 760px) {
  .planning { flex-direction: column }
  .onward .big { flex: 1; padding-inline: 8px }
  .tools { gap: 0 }
  .tools button { padding-inline: 8px }
  .tools :global(svg) { display: none }
  .previews { min-height: 76px; gap: 6px }
  .preview { flex-direction: column; align-items: start; justify-content: center; line-height: 1.2 }
  .preview small { margin: 0 }
}

/* A phone on its side. */
@media (640px <= width < 1100px) and (height <= 500px) {
  .desk { grid-template-rows: 1fr auto }
  .planning, .previews, .onward { flex-direction: column; gap: 6px }
  .previews { min-height: auto }
  .prompt { margin-block: auto; padding-inline: 4px; font-size: 0.95rem; line-height: 1.3 }

  .preview {
    flex-direction: row;
    gap: 0 6px;
    align-items: baseline;
    place-content: center start;
    padding: 2px 0 2px 6px;
    border-left-width: 5px;
    line-height: 1.2;
  }

  #verdict { font-size: 0.85rem; line-height: 1.2 }
  .was { font-size: 0.75rem }
  .preview b { font-size: 1.15rem; letter-spacing: 0.02em }
  .preview small { width: 100%; margin: 0 }
  .big { min-height: 44px; padding-inline: 8px; font-size: 1rem }
  .tools { display: grid; grid-template-columns: 1fr 1fr; gap: 0 }
  .tools button { min-width: 0; margin: 0; padding: 0 2px; line-height: 1.1; white-space: normal }
  .tools button:last-child:nth-child(odd) { grid-column: span 2 }
  .tools :global(svg) { display: none }
}
