# Trading Letters on the Dunes

This is a word puzzle that's covered like a championship. Words travel as caravans of four camels, and trade a letter wherever they cross, so SALT and MOLE, nose to nose, walk on as MALT and SOLE. Your job is to bring each caravan to market as the word that was ordered, in as few crossings as you can.

## Start it and play

The game is a page of HTML and SVG, written in Stet. Stet's pages are experimental, and this one has only been tried in Chromium. Run this, and open the address that it prints:

    stet run --watch

Round 1 sets out with SALT, MOLE and ROPE, and the market has ordered MALT, POLE and ROSE. The *record*, which is the fewest crossings possible, is 2.

1. Click the S of SALT, and then the M of MOLE. The preview shows that MALT and SOLE are both on the word list.
2. Press **Cross**. The caravans now carry MALT, SOLE and ROPE.
3. Click the S of SOLE and the P of ROPE, and press **Cross**. The page says "Gold! Home in 2 crossings, which equals the record."
4. Press **Share**. That copies the page's address, followed by `?from=SALT-MOLE-ROPE&to=MALT-POLE-ROSE&run=1121-2133`. A friend who opens it plays the same round, with your run as their *rival*.

You win gold for equaling the record, silver for coming within two, and bronze for finishing. **Undo** is free. **Ask the guide** lines up a best next crossing, but that run can then win silver at most. **Slow replay** scribbles the routes over your run, and follows whichever letter you choose.

You can also drag a caravan along its route. On a keyboard, 1 to 4 choose a caravan, the arrows slide it and C crosses.

**Rounds** has the twelve rounds of the championship, *wild cards* that are drawn at random, and *friendlies* that players set. All are open from the start.

## What's proved, and what's only tested

The four rules in SPEC.md are proved:

1. **A crossing is allowed exactly when both caravans come away as words on the list.** It exchanges the two camels' letters and no others, and one that's refused changes nothing (`Field.after`, `Run.cross`, `words.is_listed`).
2. **No letter is ever gained or lost,** through any number of crossings and undos (`Run`).
3. **Every round can be won** (`Round`, `record_can_be_played`). Any crossing can be traded back, so there are no dead ends (`can_trade_back`).
4. **The record of the round in play is the fewest crossings possible.** Some plan wins in that many and none in fewer. That covers wild cards and friendlies too, whatever a link or a save says (`Round.record`).

The proofs don't reach the buttons, what's drawn or the browser's storage, and they say nothing of a call that panics or never ends. Within those bounds, the left column here is proved too.

| Proved | Only tested |
|-|-|
| A run is won exactly when each caravan carries its own order, and then has the medal that's given above. The better of a round's old and new medals is chosen (`Run.is_won`, `Run.medal`, `medals.best`). | The medal is kept for the right round. |
| Picking two camels from different caravans lines up just their crossing. Crossing makes that one, exactly when it's allowed, and a pick never changes the run (`last_two_picks_cross`, `Board.make`). | Clicks, drags, touch and keys make the right moves, and a won run takes none but Undo. |
| A camel gets a ▼ exactly when its trade with the picked camel is allowed and gives both caravans a new word (`Field.partners`). | The mark is drawn and spoken. |
| The guide's way is a shortest one, and she finds one whenever it's within the record plus two (`Run.way_to_market`). | Her help is noted. |
| When a letter is said to have changed camels so many times, it was in that crossing and the count is true. So is the count in a replay (`travel_note`, `journey.starting_on`). | The number is spelled rightly, and the rest of the commentary and the scribbles are right. |
| A championship round's card has the record of the round that it opens. A friendly opens exactly when its saved record is true (`Fixture.round`, `Friendly.fixture`). | The cards show those records. In each of the twelve record runs, a letter hitches a ride with a third caravan. |
| No wild card has a word twice. A fresh one's record is at least its number of caravans, and an earlier one's is only lower by way of a newer word (`wild_card.fixture`). | The newer words are spotted, a draw comes to an end, and an earlier card has the words that it had. |
| Starting words are refused unless there are three or four, all listed. Starts and orders may be set exactly when their record is 1 to 8, and a link gives no other round. That's a championship round exactly when it has one's starts and orders (`friendly.field_of`, `friendly.round_of`, `link.round_in`, `entry.of`). | What's typed is split into words, words that can't change are refused, and the right reason is given. Cancel leaves the round in play as it was. |
| A link's words and a won run are read back as they were written, given that each crossing names the lower caravan first and the run stops at its first win (`words_read_back`, `sent_run_arrives`). | The address is built, copied and taken apart rightly, and a bad link gets its notice. |
| A rival always wins its round, and a link's run is only taken if it first reaches market at its last crossing. A round keeps its shortest rival, and no other round's changes (`Rivals.rival`, `winning_run`, `Rivals.meet`). | Friendlies are told apart by their starts and orders, and the verdict compares the runs rightly. |
| The *logbook*, which is the saved list of runs and friendlies, keeps a run exactly and changes no other round's. The run resumes whole, or just before any crossing that isn't allowed (`Logbook.note`, `resumes_as_saved`, `run.following`). | The saves are written and read, tabs keep in step, and Back to keeps a card's run. |
| Start over and then Undo leaves every round with its crossings and help, and never replaces a newer run (`erased_run_comes_back`, `Logbook.bring_back`). | The buttons use the logbook rightly, and the offer ends when it should. |
| Adding a link's round changes no run, and lists a friendly only if it's new. Removing a friendly takes its run, and no other friendly or run (`Logbook.visit`, `Logbook.remove`). | A link does no more than that. A removed friendly's medal and rival go too. |
| Merging two tabs' saves keeps each one's crossings, the other's newly saved help, every new friendly, and each new medal or a better one. It's refused only if this tab has changed a round's crossings and the other has changed that round differently (`Logbook.merged`, `Cabinet.merged`). | Rivals, removals, the order of the lists and the round last played are merged. |
| The page only calls `Storage.set_if_unchanged` after waiting to hear from the other tabs (app.stet). | Every save goes that way, just after a long enough wait. A busy or closing tab erases nothing, and each move is saved or warned of. |
| A logbook from the first word list keeps every friendly and each round's latest run. A friendly that can still be won in its saved record gets today's (`Logbook.restated`, `Friendly.restated`). | The page does this as it reads a save, and the friendly keeps its place, medal and rival. |

The claims rely on words.txt being read into the list. That's only tested, as is that the list is the first edition and the fourteen newer words, and that Word list shows it all. So is whether the page gives the rules the right values and shows what they work out. For that, game.tests plays it beside a plain model, and five claims in game.stet and dunes.stet are tested after each event. The layout is tested at widths from 320 to 1400 pixels, and on nine sizes of phone on their sides. The place of the warning about saving is tested too, but its contrast of 7.6 to 1 is only worked out from its colors.

Three things are checked as the code runs. A championship round that can't be won stops the build. A card's record is compared with its round's whenever it's opened, though a card that was made from a solved round is proved to pass. Each wild card is checked to have the number of caravans that was asked for.

## The finer rules

### Playing

- Trading a letter for the same letter is allowed, and counts, but gets no ▼. A camel's spoken name ends in ", can trade" exactly while it has a ▼.
- One finger slides one caravan at a time. Of the keys, only the arrows repeat when they're held.
- If the market is further than the record plus two, the guide only says so. Her help belongs to one run, and watching the record run costs nothing, so someone who has seen the answer may still win gold.
- **Start over** acts at once, and offers the erased run back. Undo then restores and saves it, with its crossings, help and any win. The offer ends when it's used, when the fresh run gets a crossing or help in any tab, or when its own tab opens another round or is reloaded. Starting over with no crossings makes no offer, and leaves a standing one alone.
- Moving on from a win clears that run, with no offer. You move on by Next round, by choosing a round's card, even the same one, or by drawing, going back to or setting another round. Any other run waits for you. Each wild card that has one is listed under Rounds, where **Back to** shows it as it was.
- In a replay, the scribbles pass under the letters, and each arrow's number sits clear of the slabs. If two buttons have the same letter, each says where its own began, as in "T 4th in EAST", or "S 1st in Henna's SALT" if two caravans began as that word.

### Friendlies, links and rivals

- **Set a round,** under Rounds, asks for three or four words. It refuses the wrong number, then the first that's unlisted, then words that no crossing can change. You walk the caravans to their orders, with no guide or medal, while the strip shows the record. **Make these the orders** opens the round if that's 1 to 8.
- A setting isn't saved. **Cancel** returns to the round in play with its picks and any offer, and choosing a round drops the setting too.
- A friendly is known by its starts and orders in caravan order, and if those are a championship round's, it is that round. Friendlies don't count among the twelve, and after one, Next round draws a wild card with as many caravans.
- Rounds lists each friendly once, newest first by when it was first set or linked. Any but the one that this tab has open can be removed, with its run, medal and rival. If another tab has it open, that tab's run is cleared, and playing on lists it again. One whose saved record isn't true says that it can't be played, and its link makes a new one if it can be won.
- Share shows the link if the browser won't copy it. The link has a run only while that's won. Each crossing is caravan, camel, caravan, camel, counted from 1, with the lower caravan first. A wild card's link opens as a friendly, even for its sender.
- A link, in upper or lower case, opens its round, resumes any run there, and is then taken off the address. It never earns a medal, and never costs a medal or a run.
- A link whose round couldn't have been set is refused, and nothing is saved. A run that's malformed, has a refused crossing, stops short or goes on after winning is dropped, and its round still opens. Either notice stays until it's dismissed.
- Each round keeps its shortest rival, and the earlier on a tie. The strip shows its crossings, and while your run is won, the verdict compares them and **Watch their run** replays it at no cost.

### Saves and tabs

- The browser keeps one run for each round that you've begun, and your best medal for each round but a wild card. The page opens at the round that you played last in any tab, and tabs that show the same round share its run.
- A move is saved as soon as its tab is free, on top of whatever other tabs have saved, however long it was busy. If the tab is closed or reloaded first, the next page that opens saves the move, unless another tab has since moved in that round.
- If the browser refuses a save, the page tries again at each move, and a warning stays until everything is saved. It lies along the top of the sky, or at the foot of the window once that's scrolled away or Rounds is open.
- If two tabs have taken one round's run their own ways, or the other is a later build whose save this one can't read, the save stands and the warning says to reload. Until then, that tab shows its own runs, but saves no run or friendly.
- The guide's help never clashes like that. Help that's saved counts against another tab's crossing. Help that isn't is dropped, with her directions, when another tab moves in that round.

### Phones

An upright phone doesn't show the market's stalls, since the orders are in the score strip. A window that's 640 to 1099 pixels wide and at most 500 high is taken for a phone on its side, and has the controls beside the picture. From 667 by 375 up, the strip, the whole picture, the preview, Cross and Undo, or a replay's slider, are then on the screen together, and the commentary is a scroll away.

### The word list

The game accepts exactly the 1,931 words that **Word list** shows. Fourteen joined in its second edition: BOOR BOTS COOT DOFF HOCK LIDO MIKE SATE TAMP TONG TORT VAMP WADI WEND. What was saved before then still opens, but a record is always the fewest by today's list. So an earlier friendly's or wild card's may fall, and a run that won gold can now show silver or bronze, though the medal under Rounds stays.

### Limits

- Two saves within a few milliseconds may clash, and one is then lost without a warning. In 130 tries on the build machine, none was lost when they were more than 13 ms apart.
- A killed browser can lose its last minute of saves. Going back to an older build isn't supported.
- A tab that the browser has frozen can miss a move that another tab makes and takes back. Its offer of an erased run then stands.
- A link's run may be of any length, so several of megabytes each could fill the storage, and the page would then say that it can't save.
- A link should open within two seconds on a desktop computer, if its run is one that a person could play. That's only measured. The slowest known links took under 1 s, with the slowest friendly as the round last played, and a run of 100,000 crossings took 0.7 s. To stay within that time, orders that can never be reached get the same refusal as those that need more than 8 crossings.
- A logbook from the first word list slows each load until the first save. That took 0.2 s for 200 ordinary friendlies, but about 5 s for 100 of the hardest known.
- The fit on phones is for the browser's usual text size. In a window too short for the game, such as 568 by 320, the warning about saving may lie over what's scrolled past it.

## The code

    stet test            # runs the tests, some in Chromium, in about ten minutes
    stet test --scripts  # also runs test/, which needs Python
    stet prove           # proves the claims
    stet release         # writes the site to site/dist

The page is in site/src. Styles and tests are beside the files that they belong to, and the phone's layout is in site/phones.css.

| Part | Files |
|-|-|
| The rules | words, field, solver (with its lemmas in proofs/), round, run, picks, board, medals, link |
| The rounds | championship, wild_card, friendly, entry |
| What's saved | logbook, cabinet, rivals |
| How it's saved | saves, drafts, overwriting, left_drafts |
| The state | game (the round in play), setting, dunes (whichever of those two is showing), opening, playback, animation |
| Patter and geometry | journey, commentary, teams, layout, footage, marker |
| The views and keys | app, score_strip, stage, desk, booth, replay, round_list, starting_words, sharing, help, save_warning, keys |
| The drawings | picture, scenery, figures, scribbles, ceremony |
| Tests with no file of their own | phones, two_tabs, refused_saves, old_saves, and the shared helpers |

After changing how saves are made, run slow/busy_tabs_by_the_clock.py with the built site's folder in SITE. It uses real searches and delays, where test/busy_tabs.py holds a tab busy.

The records are worked out from words.txt, so a new word can change one. A logbook notes the list's size, and has its friendlies restated when that differs, which relies on no word ever leaving. A wild card is saved as its seed. Seeds below 100,000 draw from the first edition and the next 100,000 from today's, so more words need another range. After changing the words, the draw or the solver, time the three hard links in link.tests again, and run `stet run slow/every_wild_card.stet`. That makes all 400,000 draws in about four minutes, where the tests make about 300.

The page uses Stet's look, icons, dialog, toasts, tabs, tooltips and shortcuts. It leaves out extra/data_table, since the rounds are cards to press and the play by play is a short list, all in a fixed order. It leaves out the combobox, since the word search has nothing to pick, and starting words are one typed line that may repeat a word. The warning about saving is neither a toast nor Stet's own notice, since those can be dismissed, and lie over the game on a phone.
