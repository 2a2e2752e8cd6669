# Reviews

## 2027-01-08, at f68b874

One bug, in two tabs' saves. None in the crossings, the records or the fourteen new words.

### Bug: a tab that's opening a link erases what another tab saves meanwhile

README.md says that a link "never costs a medal or a run, even a won one", and that Rounds lists each friendly. Both inputs below were run five times in a fresh profile of Chromium, and failed each time, with no notice in either tab.

**A won run loses its win.**
- Input: in tab A, in round 1, cross to MALT SOLE ROPE, and pick the S of SOLE and the P of ROPE. In tab B, open `?from=PANS-COTS-DOTE-MARE&to=PANS-COST-RODE-MATE`. About 140 ms after B starts to load, press C in A.
- Right: round 1 stays won, at MALT POLE ROSE with 2 crossings.
- Seen: A says "Gold! Home in 2 crossings", and then goes back to MALT SOLE ROPE with 1 crossing, also after a reload. The medal stays.

**Of two links that are opened together, one is lost.**
- Input: open that link in one tab, and 100 ms later open `?from=gold-sand-tent&to=sold-tang-dent&run=1131-2431-1121` in another.
- Right: Rounds lists both friendlies.
- Seen: it lists just one, which may be either. The link is off the address too, so a reload doesn't bring the other back.

It takes close timing, though much less close than the few milliseconds that Stet's guide warns of. The crossing was lost when it came 80 to 200 ms after that link began to load, and 240 to 560 ms with B's processor slowed four times. With round 12's link it was 60 to 100 ms, and with the short GOLD SAND TENT link it happened once in 19 tries.

**Ask the guide** does the same. Open `?from=PATE-CARE-DOME-TINS&to=PATS-CAME-DONE-TIER`, and cross to PATS CARE DOTE MINE. Press G, and 100 ms later win round 1 in another tab: that crossing is lost. She thinks for 0.4 s there, or 1.8 s when slowed four times.

### For the owner to decide

README.md names each of these gaps, and I saw each happen.

- **Should a rollback be allowed to empty the logbook?** I drew a fresh wild card, loaded the build from before the fourteen words, and made one crossing. Every other run and friendly went, with no notice, though a copy stayed under `dunes.bookmark.unread`. An old tab that was only left open did no such harm: it said that it couldn't save.
- **Should a link's run have a limit?** Links of 400,000 crossings (2 MB) took about 3 s each, against the two seconds allowed, and the third couldn't be saved. A championship round's rival can't be removed, except by a link with a shorter run. Only a prank would send these.
- **Should a run that won gold go on showing gold?** `?from=MOON-WEST-RIDE&to=WOOS-TEND-MIRE`, won in its record of 7 before the new words, now says "Silver! Home in 7 crossings, 2 more than the record", while its card says Gold.

### What else I tried

All of it was on the built page in Chromium, with real key, mouse and touch events.

- The twelve rounds and 24 wild cards, each played to gold by a separate breadth-first search. Half of the cards were drawn by the earlier build, and kept their words.
- An earlier friendly that a new word shortens, with its run, medal and rival. A link opened in 1.9 s over an earlier logbook of 100 friendlies with a record of 8.
- Links with escapes, emoji, markup, extra parameters, repeated words, an empty run and unequal numbers of caravans. Replays of rivals of 30, 300 and 1,500 crossings.
- Double clicks and taps where one button replaces another, a held Enter, Ctrl with a shortcut, and keys behind a dialog.
- Back and Forward, a frozen tab, and full storage that's then freed.
- That each slab's face belongs to its own camel, with each pair of four caravans at the gate, at four sizes from 320 pixels up.
