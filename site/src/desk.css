.planning, .previews, .onward { display: flex; gap: 10px }
.previews { flex: 1; min-height: 52px; align-items: stretch }
.prompt { margin: 0; align-self: center; padding-inline: 8px; font-size: 1.08rem }

.preview {
  display: flex;
  flex: 1;
  flex-wrap: wrap;
  gap: 0 10px;
  align-items: center;
  margin: 0;
  padding: 2px 14px;
  border-left: 8px solid;
  border-radius: 8px;
  background: var(--studio);
}

.was { font-family: var(--font-letters); color: var(--muted-foreground) }
.preview b { font: 700 1.6rem var(--font-letters); letter-spacing: 0.06em }
.traded { color: var(--gold); text-decoration: underline 2px; text-underline-offset: 4px }
.preview small { margin-left: auto; font-weight: 700; color: #7fe3b4 }
.refused small, .refused .traded { color: #ff9b8f }
.big { height: auto; min-height: 52px; padding-inline: 28px; font-size: 1.15rem; font-weight: 800 }
.tools .end + .end { margin-inline-start: 0 }
