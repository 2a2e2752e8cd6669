# Trading Letters on the Dunes

A word puzzle that's covered like a championship. Words travel as caravans of four camels, and trade a letter wherever they cross: SALT and MOLE, nose to nose, walk on as MALT and SOLE. Bring each caravan to market as the word that was ordered, in as few crossings as you can.

It's a page of HTML and SVG, written in Stet. Stet's pages are experimental, and this one has only been tried in Chromium.

    stet run --watch    # serves the page, and prints its address
    stet test           # runs the tests, some of them in Chromium
    stet test --scripts # also runs tabs side by side, which needs Python
    stet prove          # proves the claims
    stet release        # writes the site to site/dist

## How to play

Click a camel in each of two caravans, or drag the caravans along their routes. One finger slides one caravan at a time. The preview shows what they'd become, and **Cross** makes the trade. On a keyboard, 1 to 4 choose a caravan, the arrows slide it and C crosses. Only the arrows repeat when they're held. A camel's spoken name ends in ", can trade" exactly while it has a ▼.

- There are twelve rounds, wild cards that are drawn at random, and friendlies that players set (below). All are open from the start.
- Equal the record for gold, come within two for silver, or just finish for bronze. Undo is free. Trading a letter for the same letter is allowed, and counts.
- **Ask the guide** lines up a best next crossing, and that run can then win silver at most. If you're further from market than the record plus two, she only says so.
- Someone who has seen the answer may still win gold. The guide's help belongs to one run, Start over begins a clean one, and watching the record run costs nothing.
- **Start over** acts at once, and the page then offers the erased run back. **Undo** brings it back exactly as it was, with its crossings, any help from the guide and any win, and saves it again. That never earns it a better medal, and never overwrites a newer run, in this round or another.
- The offer ends when it's used, when the fresh run gets a crossing or the guide's help in any tab, or when the tab that made it opens another round or is reloaded. Start over on a run with no crossings makes no new offer, and leaves a standing one alone. Moving on from a win makes none either, even to play the same round again.
- A tab that the browser has frozen can miss a move that another tab makes and then takes back. Its offer then stands, since there's no newer run to lose.
- **Slow replay** scribbles the routes over your run, and follows whichever letter you choose. The scribbles pass under the letters, and each arrow's number sits clear of the slabs. If two buttons have the same letter, each says where its own began, as in "T 4th in EAST", or "S 1st in Henna's SALT" if two caravans began as that word.
- The browser keeps your best medal for each of the twelve rounds and each friendly, and one run for each round that you've begun, with any help from the guide. A run goes when you start it over, or move on after winning it. Each wild card that has a run is listed under **Rounds**, where **Back to** shows that run as it was, won or not.
- Tabs that show the same round share its run. The page opens at the round that you played last, in any tab.
- If the browser refuses a save, a warning stays on the screen until everything is saved, and the page tries again at each move. The warning lies along the top of the sky, or at the foot of the window once that's scrolled away or Rounds is open. In a window too short for the game, such as 568 by 320, it may lie over what's scrolled past it.
- If another tab has saved meanwhile, that save stands, and this tab's moves are added to it. If both have taken one round's run their own ways, or the other is a later build whose save this one can't read, the warning says to reload. This tab keeps showing its own runs until then, but saves no run or friendly.
- The guide's help never clashes like that. Help that's already saved counts against the other tab's crossing, and help that isn't yet is dropped, along with her directions, when another tab moves in that round.
- What one tab saves while another is busy stands in the same way, whatever keeps that one busy and for however long. Two saves within a few milliseconds of each other may still clash, and one is then lost without a warning. That's how long the browser takes to pass a save on: in 130 tries on the build machine, none was lost when they were more than 13 ms apart.
- A move is saved as soon as its tab is free, which is usually once it's been drawn. If the tab is closed or reloaded first, the next page that opens saves it, unless another tab has since moved in that round.
- Saves needn't outlast a killed browser, which can lose its last minute of them. Going back to an older build isn't supported.
- An upright phone doesn't show the market's stalls. The orders are in the score strip.
- A phone on its side has the controls beside the picture. From 667 by 375 up, the score strip, the whole picture, the preview, Cross and Undo, or a replay's slider, are on the screen together, and the commentary is a scroll away. That layout is for windows from 640 to 1099 pixels wide and at most 500 high. The fit on phones is for the browser's usual text size.

### Rounds of your own

- **Set a round,** under Rounds, asks for three or four starting words. It refuses the wrong number of words, then the first that's unlisted, then words that no crossing can change. You then walk the caravans to their orders, with no guide or medal, and the strip shows the record that the round would have. **Make these the orders** opens the round, if that record is 1 to 8.
- A setting isn't saved, and **Cancel** returns to the round in play as it was, with its picks and any offer. Choosing a round under Rounds drops the setting too. Making another round's orders is moving on, so like Next round it clears the open run if that was won. Setting the open round again keeps its run.
- Such a round is a *friendly*, known by its starts and orders in caravan order. If those are a championship round's, it is that round. A friendly plays like any other, and Next round draws a wild card with as many caravans.
- Rounds lists each friendly once, newest first by when it was first set or linked. They don't count among the twelve. Any but the one that this tab has open can be removed, with its run, medal and rival. If another tab has it open, that tab's run is cleared, and playing on there lists it again. A friendly whose saved record isn't true, as after an edit by hand, says that it can't be played, and its link makes a new one if it can be won.
- **Share** copies the page's address with `?from=SALT-MOLE-ROPE&to=MALT-POLE-ROSE`, or shows it if the browser won't copy. A won run adds its crossings, as in `&run=1121-2133`. Each is caravan, camel, caravan, camel, counted from 1, with the lower caravan first. A wild card's link opens as a friendly, even for its sender.
- A link, in upper or lower case, opens its round and resumes any run there. It never earns a medal, and never costs a medal or a run, even a won one. It's then taken off the address, so a reload opens the round last played.
- A link whose round couldn't have been set is refused, and nothing is saved. Orders that can never be reached get the same answer as those that need more than 8 crossings, since telling them apart could take longer than the two seconds that a link may have.
- A link's run becomes the round's *rival*. Each round keeps its shortest, and the earlier on a tie. The strip shows its crossings, the verdict compares them with yours, and while your run is won, **Watch their run** replays it at no cost. A run that's malformed, has a refused crossing, stops short or goes on after winning is dropped with a notice, and its round still opens.
- A notice about a link stays until it's dismissed. A run in a link may be of any length, so several of megabytes each could fill the browser's storage, and the page would then say that it can't save.
- A link's two seconds are for a desktop computer, and a run that a person could play.

### The word list

The game accepts exactly the 1,931 words that **Word list** shows. The list's second edition added fourteen and took none away: BOOR BOTS COOT DOFF HOCK LIDO MIKE SATE TAMP TONG TORT VAMP WADI WEND. They count like any others, and a fresh wild card may have them. The twelve rounds keep their starts, orders and records.

What was saved before they joined still opens:

- A wild card keeps its starts, its orders and its run. A friendly keeps its place under Rounds, its run, its medal and its rival.
- A record is always the fewest crossings by today's list, so theirs fall if a new word is a short cut. An earlier wild card can then take fewer crossings than it has caravans.
- A medal that's under Rounds stays. A run is judged by today's record, so one that won gold can now show silver or bronze.

## The rules, and what's proved

The rules below are proved, except where a line says otherwise. The proofs don't reach the buttons, what's drawn or the browser's storage, and say nothing of a call that panics or never ends.

Crossings and records:

- **A crossing is allowed exactly when both caravans come away as words on the list.** It exchanges the two camels' letters and no others, and one that's refused changes nothing (`Field.after`, `Run.cross`). That includes cutting the letters into words, and looking them up (`Field.word`, `words.is_listed`).
- **No letter is ever gained or lost,** through any number of crossings and undos (`Run`).
- **Every round can be won** (`Round`, `record_can_be_played`), and any crossing can be traded back, so there are no dead ends (`can_trade_back`).
- **A run is won exactly when each caravan carries its own order** (`Run.is_won`).
- **The record of the round in play is the fewest crossings possible.** Some plan wins in that many, and none wins in fewer (`Round.record`, `Run.is_won`). That covers wild cards and friendlies too, whatever a link or a save says.
- A championship round's card under Rounds has the record of the round that it opens (`Fixture.new`, `Fixture.round`). A friendly's card just shows the record that was saved, but it opens exactly when that's true (`Friendly.fixture`).
- A fresh wild card's record is at least its number of caravans. An earlier one can only be won in fewer by way of one of the fourteen new words, though spotting those words is only tested. No wild card has a word twice among its starts and orders (`wild_card.fixture`).

Playing:

- A camel gets a ▼ exactly when its trade with the picked camel is allowed, and gives both caravans a new word (`Field.partners`). So a camel with the same letter gets none, though that trade is allowed.
- Picking two camels from different caravans lines up the crossing of just those two, whatever was picked before (`Picks.crossing`, `last_two_picks_cross`).
- The guide's way to market is a shortest one, and she finds one whenever it's within the record plus two (`Run.way_to_market`).
- A run has a medal exactly when it's won, and it's the one given under How to play (`Run.medal`). Of a round's old medal and its new one, the better is chosen (`medals.best`).
- When the commentator says that a letter has now changed camels so many times, that letter was in the crossing and the count is true (`travel_note`, `busier_slab`). So is the count for a letter that the replay follows (`journey.starting_on`). Spelling the number is only tested.

Rounds of your own, links and rivals:

- **Starts and orders may be set exactly when they make a round whose record is 1 to 8** (`friendly.round_of`), and a link gives no other kind (`link.round_in`). Such a round is a championship round exactly when it has that one's starts and orders (`entry.of`).
- Starting words are refused unless there are three or four, all listed (`friendly.field_of`). Splitting what's typed, refusing words that no crossing can change, and the reason that's given are only tested.
- **A shared link opens the sender's round, with the sender's run.** Only part of that is proved: a row of words in capitals, and a won run's crossings, are each read back as they were written (`words_read_back`, `sent_run_arrives`). The proof takes for granted that each crossing names the lower caravan first, and that the run stops at its first win. Building the address, and taking the starts, the orders and the run from the right parts of it, are only tested.
- **A rival always wins its round,** whatever was saved (`Rivals.rival`). A link's run is taken only if each crossing is allowed, and it first reaches market at the last (`winning_run`).
- A round keeps its shortest rival, and the earlier on a tie, and no other round's rival changes (`Rivals.meet`).

The *logbook* is the saved list of runs and friendlies. Each tab changes its own copy, and merges that with any newer save before it writes.

- Saving a run keeps exactly that run for its round, and changes no other round's (`Logbook.note`).
- A run that was played comes back whole when its round is opened again (`resumes_as_saved`). If a save has a crossing that isn't allowed, the run resumes just before it (`run.following`).
- Start over and then Undo leaves every round with the crossings and the guide's help that it had, which are what decide a medal (`erased_run_comes_back`). The erased run comes back exactly when the fresh one has no crossing and no help, so it never replaces a newer run (`Logbook.bring_back`).
- Adding a link's round changes no run, and lists a friendly only if it's new (`Logbook.visit`). That a link does no more than this, and leaves the medals alone, is only tested.
- Removing a friendly takes its run, and no other friendly or run (`Logbook.remove`).
- **A merge keeps both tabs' moves** (`Logbook.merged`). Each round has the crossings of whichever tab changed them, with any help that the other tab has newly saved, and every new friendly is listed. It's refused only where this tab has changed a round's crossings, and the other has changed that round differently. Removals, the order of the lists and the round last played are only tested.
- A medal that either tab has newly won is kept by a merge, or a better one is (`Cabinet.merged`). Merging rivals is only tested.
- The page only calls `Storage.set_if_unchanged` after waiting to hear from the other tabs (app.stet). That every save goes that way, and that the wait is long enough and comes just before it, are only tested.
- A logbook from before the fourteen words keeps every friendly, and each round's latest run with its crossings and help (`Logbook.restated`). A friendly that can still be won within its saved record gets today's record, and can be opened (`Friendly.restated`). That the page does this as it reads a save, and that the friendly keeps its place, medal and rival, are only tested.

Keeping each round's own rival, and its own run from an earlier logbook, both rely on telling one friendly from another by its starts and orders. That's only tested (`Entry.is_same_round`).

These are checked as the code runs:

- Each of the twelve rounds is solved as the page is built, and one that can't be won stops the build.
- A card's record is compared with its round's each time that the card is opened, since the prover can't follow a round's claims through a constant. It's proved that a card that was made from a solved round passes (`Fixture.solve_again`).
- Each wild card is checked to have the number of caravans that was asked for.

These are only tested:

- Reading words.txt into the list, which the claims rely on, that the Word list shows all of it, and that it's the first edition and just those fourteen.
- That the page gives the rules the right values, and shows what they work out: the slabs, the picks, the ▼ marks and their spoken names, the preview, the score and the record, the guide's help, and the medal and its place in the cabinet. game.tests compares those with a plain model, and game.stet has five claims about the page's state that are tested after each event.
- That Start over and Undo use the logbook rightly, and when the offer ends, in one tab and in two.
- Setting a round and canceling it, Share, the notices, the verdict on a rival, and that a removed friendly's medal and rival go too.
- What the cards show, the rest of the commentary, the replay and its scribbles.
- That drawing a wild card comes to an end, since it tries random words until it has a good round, and that an earlier card has the words that it had. The tests make about 300 draws, and `stet run slow/every_wild_card.stet` makes all 400,000 in about four minutes, so run that after changing the words or the draw.
- That in each of the twelve record runs, some letter hitches a ride with a third caravan.
- Writing and reading the saves, keeping two tabs in step, and that Back to keeps a card's run.
- That each move is saved or warned of, and where the warning is. Its contrast of 7.6 to 1 is only worked out from its colors.
- That a busy or closing tab erases nothing. test/busy_tabs.py holds a real tab busy before each kind of move, and slow/busy_tabs_by_the_clock.py uses real searches and delays, so run that after changing how saves are made, with the built site in SITE.
- The two seconds for a link are only measured. The slowest links that a search found took under 1 s in Chromium on the build machine, with the slowest friendly as the round last played, and a run of 100,000 crossings took 0.7 s. link.tests has three of those links, to time again after changing the words or the solver. Working out an earlier logbook's records again adds to each load until the first save. That took 0.2 s for 200 ordinary friendlies, but about 5 s for 100 of the hardest that are known.
- Clicks, drags, touch, keys, and the fit at widths from 320 to 1400 pixels, and on nine sizes of phone on their sides.

## The code

The page is all in site/src, with tests and styles beside the files that they belong to.

| Part | Files |
|-|-|
| The rules | words, field, solver (with its lemmas in proofs/), round, run, picks, medals, logbook, link, rivals |
| The rounds | championship, wild_card, friendly, entry |
| Patter and geometry | journey, commentary, teams, layout, footage, marker |
| The state | game, saves, drafts, keys, sharing |
| The views | app, score_strip, stage, desk, booth, replay, round_list, starting_words, help, save_warning |
| The drawings | picture, scenery, figures, scribbles, ceremony |

The words are in words.txt. The records are worked out from them, so changing the list can change a record. A logbook notes the list's size, and has its friendlies restated when that differs, which relies on no word ever leaving. A wild card is saved as its seed, so seeds below 100,000 draw from the first edition, and the next 100,000 from today's. Any more words need another range of seeds, with these two left drawing as they do.

The page uses Stet's look, icons, dialog, toasts, tabs, tooltips and shortcuts. It leaves out extra/data_table, since the rounds and friendlies are cards to press and the play by play is a short list, all in a fixed order; and the combobox, since the word search has nothing to pick, and starting words are one typed line that may repeat a word. The warning about saving is neither a toast nor Stet's own notice, since those can be dismissed, and lie over the game on a phone.
