@import "stet/look";
@import "./phones.css";

@palette { color: #ffcd57; gray: cool }

:root {
  --ink: #241a2e;
  --salt: #fffaf0;
  --gold: #ffcd57;
  --rival: #b30d55;
  --studio: #14122b;
  --panel: #232046;
  --font-letters: Rockwell, "Roboto Slab", Georgia, "DejaVu Serif", serif;
}

html, body { background: var(--studio) }

/* The light on the dunes, at each time of day. */
.sky-dawn {
  --zenith: #7d8fd6;
  --horizon: #ffd3ae;
  --distance: #d99a8c;
  --crest: #fbdcaa;
  --hollow: #e9b47f;
  --sun: 900px 92px;
  --starlight: 0;
}

.sky-noon {
  --zenith: #3fa2dd;
  --horizon: #d5f0f2;
  --distance: #dfb277;
  --crest: #fde6ae;
  --hollow: #edc077;
  --sun: 500px 40px;
  --starlight: 0;
}

.sky-dusk {
  --zenith: #4b2f7e;
  --horizon: #ff9757;
  --distance: #a5525a;
  --crest: #f8c288;
  --hollow: #dd955f;
  --sun: 440px 100px;
  --starlight: 0.35;
}

.sky-night {
  --zenith: #0d1038;
  --horizon: #3c4088;
  --distance: #554e8c;
  --crest: #cbbfd9;
  --hollow: #9c90bd;
  --sun: 920px 54px;
  --starlight: 1;
}

.screen { position: relative; overflow: clip }

/* The picture always fills the stage's height, so that alone gives its scale. */
.stage {
  /* The header, the score strip, the desk and the page's padding take 220, and 12 are spare. */
  --height-of-the-rest: 232px;

  display: block;
  width: 100%;
  aspect-ratio: 1100 / 660;
  max-height: max(360px, 100dvh - var(--height-of-the-rest));
  user-select: none;
}

button:not(.primary, .ghost, .plain, [role="tab"], [aria-pressed="true"]) {
  background: #3d3872;

  &:hover { background: #4d478c }
}

.desk {
  display: grid;
  gap: 8px;
  padding: 12px 12px 8px;
  border-radius: 0 0 12px 12px;
  background: var(--panel);
}

dialog { background: var(--panel) }
dialog.wide-dialog { width: min(52rem, 100vw - 16px); max-width: none }
.wide-dialog > header { display: flex; align-items: start; justify-content: space-between }

/* A notice keeps off the letters and the controls: over the commentary, the title or the sky. */
.toast { overflow-wrap: anywhere }

@media (width >= 1100px) {
  .toasts { width: 300px }
}

@media (width < 1100px) {
  .toasts { --toasts-inset: 4px 8px auto auto }
  .toast { padding-block: 4px; font-size: 0.85rem; line-height: 1.2 }
}
