# Trading Letters on the Dunes

A word puzzle that's covered like a championship. Words travel as caravans of four camels, and trade a letter wherever they cross: SALT and MOLE, nose to nose, walk on as MALT and SOLE. Bring each caravan to market as the word that was ordered, in as few crossings as you can.

It's a page of HTML and SVG, written in Stet. Stet's pages are experimental, and this one has only been tried in Chromium.

    stet run --watch    # serves the page, and prints its address
    stet test           # runs the tests, some of them in Chromium
    stet prove          # proves the claims
    stet release        # writes the site to site/dist

## How to play

Click a camel in each of two caravans, or drag the caravans along their routes. The preview shows what they'd become, and **Cross** makes the trade. On a keyboard, 1 to 4 choose a caravan, the arrows slide it and C crosses.

- There are twelve rounds, and wild cards that are drawn at random. All are open from the start.
- Equal the record for gold, come within two for silver, or just finish for bronze. Undo is free. Trading a letter for the same letter is allowed, and counts.
- **Ask the guide** lines up a best next crossing, and that run can then win silver at most. If you're further from market than the record plus two, she only says so.
- **Slow replay** scribbles the routes over your run, and follows whichever letter you choose.
- The browser keeps your best medal for each of the twelve rounds, and the run that you played last. Opening another round abandons that run.
- A phone doesn't show the market's stalls. The orders are in the score strip.

## The rules, and what's proved

These are proved:

- **A crossing is allowed exactly when both caravans come away as words on the list.** It exchanges the two camels' letters and no others, and one that's refused changes nothing (`Field.after`, `Run.cross`).
- **No letter is ever gained or lost,** through any number of crossings and undos (`Run`).
- **Every round can be won** (`Round`), and any crossing can be traded back, so there are no dead ends (`can_trade_back`).
- **The record is the fewest crossings possible.** Some plan wins in that many, and none wins in fewer (`Round.record`, `Run.is_won`). That covers wild cards too.
- The way that the guide finds is a shortest one, and she finds one whenever it's within her range (`Run.way_to_market`).
- The medal for a number of crossings is the one given above (`medals.earned`).

These are only tested:

- Reading the word list, looking a word up in it, and cutting the camels' letters into words. The claims rely on all three.
- That the page shows what the rules work out: the slabs, the preview, the score and the record, the win and its medal, the commentary, the replay and its scribbles.
- That drawing a wild card comes to an end. It tries random words until it has a good round, and 40 draws are tested.
- That in each of the twelve record runs, some letter hitches a ride with a third caravan.
- Clicks, drags, touch, keys, saving, and the fit on a phone.

## The code

It's all in site/src, with tests and styles beside the files that they belong to.

| Part | Files |
|-|-|
| The rules | words, field, solver (with its lemmas in proofs/), round, run, picks, medals |
| The rounds | championship, wild_card, entry |
| Patter and geometry | journey, commentary, teams, layout, footage, marker |
| The state | game, saves, keys |
| The views | app, score_strip, stage, desk, booth, replay, round_list, help |
| The drawings | picture, scenery, figures, scribbles, ceremony |

The words are in words.txt. The records are worked out from them, so changing the list can change a record, and changes which wild card a seed gives.

The page uses Stet's look, icons, dialog, tabs, tooltips and shortcuts. It leaves out extra/data_table, since the rounds are picture cards and the play by play is a short list in a fixed order; the combobox, since the word search has nothing to pick; and toasts, since the commentator gives the news.
