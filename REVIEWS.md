# Reviews

Each bug below has since been fixed, and each question settled. README.md says what holds today.

## 2027-01-08, at f68b874

One bug, in two tabs' saves. None in the crossings, the records or the fourteen new words.

### Bug: a tab that's opening a link erases what another tab saves meanwhile

README.md says that a link "never costs a medal or a run, even a won one", and that Rounds lists each friendly. Both inputs below were run five times in a fresh profile of Chromium, and failed each time, with no notice in either tab.

**A won run loses its win.**
- Input: in tab A, in round 1, cross to MALT SOLE ROPE, and pick the S of SOLE and the P of ROPE. In tab B, open `?from=PANS-COTS-DOTE-MARE&to=PANS-COST-RODE-MATE`. About 140 ms after B starts to load, press C in A.
- Right: round 1 stays won, at MALT POLE ROSE with 2 crossings.
- Seen: A says "Gold! Home in 2 crossings", and then goes back to MALT SOLE ROPE with 1 crossing, also after a reload. The medal stays.

**Of two links that are opened together, one is lost.**
- Input: open that link in one tab, and 100 ms later open `?from=gold-sand-tent&to=sold-tang-dent&run=1131-2431-1121` in another.
- Right: Rounds lists both friendlies.
- Seen: it lists just one, which may be either. The link is off the address too, so a reload doesn't bring the other back.

It takes close timing, though much less close than the few milliseconds that Stet's guide warns of. The crossing was lost when it came 80 to 200 ms after that link began to load, and 240 to 560 ms with B's processor slowed four times. With round 12's link it was 60 to 100 ms, and with the short GOLD SAND TENT link it happened once in 19 tries.

**Ask the guide** does the same. Open `?from=PATE-CARE-DOME-TINS&to=PATS-CAME-DONE-TIER`, and cross to PATS CARE DOTE MINE. Press G, and 100 ms later win round 1 in another tab: that crossing is lost. She thinks for 0.4 s there, or 1.8 s when slowed four times.

### For the owner to decide

README.md names each of these gaps, and I saw each happen.

- **Should a rollback be allowed to empty the logbook?** I drew a fresh wild card, loaded the build from before the fourteen words, and made one crossing. Every other run and friendly went, with no notice, though a copy stayed under `dunes.bookmark.unread`. An old tab that was only left open did no such harm: it said that it couldn't save.
- **Should a link's run have a limit?** Links of 400,000 crossings (2 MB) took about 3 s each, against the two seconds allowed, and the third couldn't be saved. A championship round's rival can't be removed, except by a link with a shorter run. Only a prank would send these.
- **Should a run that won gold go on showing gold?** `?from=MOON-WEST-RIDE&to=WOOS-TEND-MIRE`, won in its record of 7 before the new words, now says "Silver! Home in 7 crossings, 2 more than the record", while its card says Gold.

### What else I tried

All of it was on the built page in Chromium, with real key, mouse and touch events.

- The twelve rounds and 24 wild cards, each played to gold by a separate breadth-first search. Half of the cards were drawn by the earlier build, and kept their words.
- An earlier friendly that a new word shortens, with its run, medal and rival. A link opened in 1.9 s over an earlier logbook of 100 friendlies with a record of 8.
- Links with escapes, emoji, markup, extra parameters, repeated words, an empty run and unequal numbers of caravans. Replays of rivals of 30, 300 and 1,500 crossings.
- Double clicks and taps where one button replaces another, a held Enter, Ctrl with a shortcut, and keys behind a dialog.
- Back and Forward, a frozen tab, and full storage that's then freed.
- That each slab's face belongs to its own camel, with each pair of four caravans at the gate, at four sizes from 320 pixels up.

## 2027-01-08, a second look, at 53c0f56

Two more bugs, both after the browser has refused a save. The code is the same as above, so that bug is still open.

### Bug: once its notice is dismissed, a tab can go on losing every move without a word

README.md says that a refused save is announced, and tried again at each move. It allows that a tab may stop saving once another has saved, but a test in saves.tests has it that "any move saves all that the page shows, or it says that it can't".

- Input: open tabs A and B, and fill the site's `localStorage`. In A, cross to MALT SOLE ROPE in round 1, and press **Dismiss** on "Your changes couldn't be saved on this device". Free the storage, and open round 5 in B. In A, win round 1, press Next round, make two crossings, and set `song tale moor` to TONG SALE MOOR. Reload A.
- Right: those moves are saved, or A says again that they aren't. While storage is merely full or blocked, the notice comes back at the next crossing, so its absence reads as "saved".
- Seen: A shows no notice at any of them, and lists the friendly under Rounds. After the reload it's at round 5, round 2 has no crossings, and the friendly is gone. Only round 1's medal was kept.

That happened six times of six, with Dismiss pressed before B's save or after it, and it needs no close timing. Without B's save, everything was kept. Without Dismiss, the notice stayed up.

### Bug: on a phone, the notice about saving hides Cross, or a whole caravan

- Input: block sites from saving data in Chromium's settings, and play by touch at 375 by 667. Cross to MALT SOLE ROPE, pick the S and the P, and tap where Cross is. Then, at 667 by 375, open round 7.
- Right: the game stays in sight, as it does beside a link's notice. README.md promises "the whole picture" from 667 by 375 up.
- Seen: upright, the notice covers Cross, and the tap does nothing. It's the same at 390 by 664 and 360 by 640, and with full storage, but not at 390 by 844. On its side, and at 844 by 390, it covers the letters of HILL. It doesn't fade, and it's back after the next crossing, so the player must dismiss it at each move, or scroll. **Dismiss** is near-black on dark purple, at a contrast of 1.8 to 1.

### For the owner to decide

- **Should "Back to" erase a won wild card?** Win one, open Rounds, and press "Back to Uncharted Dune …". The run is cleared and Undo is off, so it can't be replayed or shared, and a wild card keeps no medal. README.md allows the clearing, but says that it's *unfinished* cards that are listed.
- **May a crash cost a medal?** README.md names this gap. I won gold and killed the browser 2, 8 and 30 s later, and each time lost the medal and the last crossing. After 70 s, or a normal quit, both were kept.
- **Do a link's two seconds apply to a slow phone?** With the processor slowed four times, `?from=CART-PASS-DOTE-MANE&to=PAST-CAST-RODE-MANE` froze the page for 2.3 s, and a refused link for 4 s. Asking the guide at PANS CATS DOTE MARE in that round took 5 s. At full speed those were 0.5, 0.8 and 1.2 s, and a new search found none much slower.
- **Should a screen reader be told of the ▼ marks?** The prompt says "Any camel under a ▼ can", but the accessibility tree shows no difference between those camels and the rest.
- **Should the score strip allow for larger text?** With the browser's font at 20 pixels, round 11's record is cut off at 667 by 375. At 18 it fits.

### What else I tried

All of it was on the built page in Chromium, with emulated phones.

- The commentary on 350 random crossings in fifteen rounds, against a separate tally of the slabs, live and in the replay. Each followed letter's route was right, and its numbers stayed in the picture on an upright phone.
- Letting go of a drag outside the picture, Escape or turning the phone in the middle of one, a right click, and two fingers at once.
- Double clicks on Rounds and Remove, and double taps on a card that lies over Ask the guide. At 120 and 250 ms apart, the second did nothing.
- Caps Lock, and keys after the focused button is disabled. The digits work on a French layout with Shift, but C does nothing on a Russian one.
- The widest words that make a round, with and without a rival, at sixteen sizes. Forced colors.
- A link, a win and Start over with storage blocked, storage cleared under an open tab, and Share over plain HTTP.
