/* How the page is laid out on a phone. The views' own sheets come after this one, so each rule here
   begins with .page, which makes it outrank theirs. */

/* A narrow window, such as an upright phone. */
@media (width < 760px) {
  div.page { padding-inline: 8px }
  .page h1 { font-size: 1.3rem }
  .page main { gap: 8px }
  .page .masthead .row { gap: 0 }
  .page .masthead .row > button { padding-inline: 8px }
  .page .masthead .row svg { display: none }

  .page .strip ul { display: grid; grid-template-columns: 1fr 1fr }
  .page .strip li:last-child:nth-child(odd) { grid-column: span 2 }
  .page .strip dl { display: grid; grid-template-columns: auto }
  .page .strip dt { letter-spacing: 0 }
  .page .strip dd { font-size: 1.1rem }

  /* The picture leaves out the market, since the score strip has the orders too. */
  .page .stage { width: 138%; max-width: none; max-height: none; margin-left: -38% }
  .page #prospect { padding: 0 6px; font-size: 0.8rem }
  .page .caption { top: 0; left: 0; padding-block: 0; font-size: 0.66rem; transform: none }

  .page .planning { flex-direction: column }
  .page .onward .big { flex: 1; padding-inline: 8px }
  .page .tools { gap: 0 }
  .page .tools button { padding-inline: 8px }
  .page .tools svg { display: none }
  .page .previews { min-height: 76px; gap: 6px }

  .page .preview {
    flex-direction: column;
    align-items: start;
    justify-content: center;
    line-height: 1.2;
  }

  .page .preview small { margin: 0 }

  /* The remark sits beside the portrait, to stay within sight of the picture. */
  .page aside { display: grid; grid-template-columns: 48px 1fr; align-items: start; padding: 10px }
  .page aside > :nth-child(n + 3) { grid-column: span 2 }
  .page aside h2 { display: none }
  .page aside svg { width: 48px }
  .page #remark { padding: 8px 10px; font-size: 0.9rem }
  .page #remark::before { top: 17px; left: -5px; width: 10px; height: 10px }
}

/* These are the narrow windows that the query below leaves out, so the two must agree. There, three
   figures take the height of two, to keep the controls in sight. */
@media (width < 640px), (width < 760px) and (height > 500px) {
  .page .strip dl:has(.rival) div { display: flex; gap: 4px; align-items: center; padding: 0 4px }
  .page .strip dl:has(.rival) dt { margin-right: auto; font-size: 0.6rem }
}

/* A phone on its side has the desk beside the picture, under a slim header and score strip. From
   1100 pixels up, the commentary is beside the picture instead. */
@media (640px <= width < 1100px) and (height <= 500px) {
  div.page {
    --masthead-height: 32px;
    --strip-height: 34px;
    --sky-top: calc(var(--masthead-height) + var(--strip-height));

    padding-inline: 0;
  }

  .page .arena { display: grid; grid-template-columns: 74% 26% }

  .page .masthead { flex-wrap: nowrap; height: var(--masthead-height); padding: 0 8px }
  .page .masthead .row { gap: 0 }
  .page .masthead .row > button { height: var(--masthead-height); min-height: 0 }
  .page .masthead hgroup { display: block }
  .page h1 { font-size: 0.85rem; line-height: 1.15 }
  .page #fixture { font-size: 0.75rem; line-height: 1.15 }

  .page .strip { grid-column: span 2; border-radius: 0 }
  .page .strip ul, .page .strip dl { display: flex }

  .page .strip li, .page .strip dl div {
    min-height: var(--strip-height);
    padding: 0 6px;
    white-space: nowrap;
  }

  .page .strip li.ready { box-shadow: inset 0 -2px var(--gold) }
  .page .strip dt { letter-spacing: 0 }
  .page .strip dd { font-size: 1.1rem }

  /* On a small one, a rival and four wide words need smaller type. */
  @media (width < 760px) {
    .page .strip:has(.rival) :is(li, dl div) { padding-inline: 4px }
    .page .strip:has(.rival) li b { font-size: 0.78rem }
  }

  .page .stage { width: 100%; max-height: max(240px, 100dvh - var(--sky-top)); margin-left: 0 }
  .page #prospect { padding: 0 6px; font-size: 0.8rem }
  .page .caption { top: 0; left: 0; padding-block: 0; font-size: 0.66rem; transform: none }

  /* A notice lies just inside the sky, unless save_warning.css gives it a longer drop. */
  .page .toasts {
    --toasts-inset: calc(var(--sky-top) + var(--toasts-drop, 2px)) auto auto 4px;
    width: 72vw;
    max-width: none;
  }

  /* The desk takes the picture's height, so if it has to scroll, the picture stays in sight. */
  .page .desk { contain: size; overflow-y: auto; gap: 4px; padding: 6px; border-radius: 0 }
  .page .desk:not(.replaying) { grid-template-rows: 1fr auto }
  .page .planning, .page .previews, .page .onward { flex-direction: column; gap: 6px }
  .page .previews { min-height: auto }
  .page .prompt { margin-block: auto; padding-inline: 4px; font-size: 0.95rem; line-height: 1.3 }

  .page .preview {
    flex-direction: row;
    gap: 0 6px;
    align-items: baseline;
    place-content: center start;
    padding: 2px 0 2px 6px;
    border-left-width: 5px;
    line-height: 1.2;
  }

  .page #verdict { font-size: 0.85rem; line-height: 1.2 }
  .page .was { font-size: 0.75rem }
  .page .preview b { font-size: 1.15rem; letter-spacing: 0.02em }
  .page .preview small { width: 100%; margin: 0 }
  .page .big { min-height: 44px; padding-inline: 8px; font-size: 1rem }
  .page .tools { display: grid; grid-template-columns: 1fr 1fr; gap: 0 }

  .page .tools button {
    min-width: 0;
    margin: 0;
    padding: 0 2px;
    line-height: 1.1;
    white-space: normal;
  }

  .page .tools button:last-child:nth-child(odd) { grid-column: span 2 }
  .page .tools svg { display: none }

  .page .desk.replaying { align-content: start }
  .page .transport { gap: 4px; min-height: auto }
  .page .transport input { flex-basis: 100%; min-width: 0 }
  .page .transport button { flex: 1 }
  .page .follow span { width: 100%; margin: 0 }
}
