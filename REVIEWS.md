# Reviews

## 2027-01-07, at 7b95316
I read the code and its claims, and tried:
- requests together with Escape, presses, pins, crossings, pauses, the focus and zero delays
- overlapping and hidden triggers, an empty id, and the largest coordinates and times
- 108 fast sweeps over a cold trigger, at 260 to 5,000 pixels a second with moves 1 to 33 ms apart, which opened nothing
- 8,000 more of the project's random sessions with requests, which passed
- 100,000 triggers and 1,000 pinned cards, from a separate program that imports the package

The cases use TICKET.md's page and the default settings, and send each tick that's asked for. Times are in ms, and rectangles are x, y, width, height.

### Bug: passing over a hidden trigger undoes Escape
- **Input:** Ask for team at 0, and Escape at 1000. Ada closes at 1150, so team's trigger is no longer on the screen. Move over the empty page to (340, 20) at 2000, and to (340, 100) at 2010. Ask for team at 3000.
- **Right answer:** Nothing is open. Team's trigger hasn't been entered, so by SPEC.md and rule 4 of NOTES.md its card stays closed, "even if … the app asks for it". That's the answer without the move at 2000.
- **What it did:** Ada and team opened. So whether Escape holds depends on where the mouse happened to pass.
- **It also happens under another card.** Ask for bo at 1500 too, so that both moves are on bo's card. The request at 3000 should leave bo open, but ada and team replaced it.
- **And the other way round, a real visit is missed.** Add a pinnable trigger, note, in its own group, with its area at 600, 600, 20, 20 and its card at 40, 250, 100, 75, which covers half of link. Ask for note at 0, move to (20, 310) at 100, and Escape at 1000, which closes link. Move to (60, 310) at 2000, onto note's card, and back to (20, 310) at 3000. A card hides the triggers under it, so link was left and entered, and should open at 3500 by rule 5. It was still closed at 9000.

### For the owner to decide
README.md or NOTES.md names each of these gaps, so I don't count them as bugs.
1. **After Escape, the app can't ask for that card again, however long it waits.** Move to (240, 10) at 0, Escape at 1000, and move away. An hour later, asking for ada or for team opens nothing. A footnote's link is dead once Escape has closed the footnote, and a restarted tour skips that step. A keyboard user can't reopen a card with a key that sends a request, until they've tabbed away and back. This is the first open question in NOTES.md.
2. **A request can close the card that's being read, without replacing it.** Put note's card at 0, 380, 100, 100. Move to (40, 310) at 0, and onto link's card at (40, 400) at 600. Ask for note at 1000: it covers the pointer, and link closes at 1150, or at 1000 if `close_delay` is zero. Rules 6 and 11 don't allow for that. This is the second open question.
3. **A request can release a waiting pause, which closes a card in a third group.** Add a hover trigger, l2, in the group links, with its area at 282, 0, 10, 30 and its card at 600, 630, 50, 50. Focus link and move to (270, 10) at 0. Move to (285, 12) at 600, onto l2 on the way to ada's card. The tick at 660 leaves link and ada open. Ask for bo at 700: bo and l2 are open, and link has closed though it had the focus. Rule 11 doesn't allow for that, but the ticket also says that a pause carries on.
4. **Removing many triggers takes quadratic time.** One at a time, 10,000 took 1.2 s, 30,000 took 14 s and 100,000 took 161 s, though registering those took 14 ms. An app that clears a large table would freeze, unless it starts a new Hover.
5. **A keyboard's Escape can swallow the next tap.** Focus ada at 0, and Escape at 100. A tap on ada at 200 does nothing, and only a second one opens it.

## 2027-01-07, at 9d33701
The review above looked mostly at requests, and its bug is still there. This one looked at corridors, speeds and what a dismissal leaves behind. From a separate program that imports the package, I tried:
- 12,000 straight paths of whole pixels to a card, from a row and from a list, at 100 to 500 pixels a second, and turning back on the way
- passes over a warm toolbar and slow drifts over a cold trigger, on both sides of `slow_speed`, with several values of `jitter`
- Escape, presses and taps with the focus in a nested card, followed by ordinary use
- 20,000 random sessions, each compared with the same one after another session had ended and the focus had visited another trigger, which all agreed
- 5,000 dismissals at once, which made a move take 0.2 ms

The cases use the default settings unless they say otherwise, and send each tick that's asked for. Those that name ada, bo, team or link use TICKET.md's page.

### Bug 1: a straight path to a wide card opens the neighbor's card
- **Input:** Register two hover triggers in one group. The first, a, has its area at 0, 0, 32, 32 and its card at 0, 36, 320, 200. The second, b, has 32, 0, 32, 32 and 32, 36, 320, 200. Move to (16, 28) at 0, so that a opens at 500. Then go straight to (304, 40), the top right of a's card, at 200 pixels a second. That is, for i from 1 to 144, move to (16 + 2i, 28 + i/12) at 1000 + 10i, with y rounded to the nearest pixel and halves up.
- **Right answer:** Only a is open throughout, by SPEC.md and rule 6 of NOTES.md. The path is in the corridor and never wobbles, and it's twice as fast as the limit that README.md gives, "about 100 pixels a second or less". That's the answer at 300 pixels a second, or with y not rounded.
- **What it did:** b replaced a at 1140, so the pointer arrived on the wrong card. A similar path failed at 245 pixels a second. Of 1,000 random straight paths on such a row, 8 failed at 150 pixels a second, and 2 at 200.

### Bug 2: once the focus has been in a nested card, Escape on its parent costs the mouse a visit, every time
- **Input:** Press (240, 10) at 0 and (340, 20) at 1000, which pin ada and team. Send `:focus_in_card("team")` at 2000. Press (340, 20) and blur at 3000, and press (700, 700) at 4000, so that nothing is open or focused. A minute later, use only the mouse and Escape. Move to (240, 10) at 60000, onto ada's card at (400, 150) at 61000, Escape at 62000, and move to (240, 10) at 63000.
- **Right answer:** Ada opens at 63500. NOTES.md says that "a card that's dismissed with only the pointer inside it opens on the next pause on its trigger", and that "the focus is forgotten when the card that it was in closes". That's the answer without the event at 2000.
- **What it did:** Ada was still closed at 69000. After leaving and repeating the last four events, it stayed closed again.
- **It also happens** if Escape closed team and the focus wasn't handed back. After that, the first tap on ada following each Escape does nothing, and nor does tabbing to it.

### Bug 3: a pass above `slow_speed` can open every tooltip of a warm toolbar
- **Input:** Register 12 plain triggers in one group, with areas at 32k, 0, 32, 32 and cards at 32k, 40, 80, 24, for k from 0 to 11. Set `jitter` to 20, as for an unsteady hand. Move to (16, 16) at 0, and then to (16 + 3i, 16) at 1000 + 10i, for i from 1 to 128. That's a steady 300 pixels a second.
- **Right answer:** No other tooltip opens, as with the default `jitter`. NOTES.md says that "a fast pass over a warm trigger opens nothing either, unless `warm_delay` is zero".
- **What it did:** The other 11 all opened, from 1120 to 2180.
- **With the default settings,** it happens only just above `slow_speed`. Whole pixels every 8 ms opened 11 at 260 pixels a second, 3 at 270 and none at 280.

### For the owner to decide
I don't count these as bugs, since README.md or NOTES.md allows them, or an owner could have wanted them.
1. **A nudge of the mouse closes the card that's being typed in.** Focus ada at 0 and inside its card at 100, and move to (240, 50) at 1000. Bo replaces it at 1060, along with any form in it.
2. **Escape on a nested card can take its parent too, even while the pointer heads for that.** Move to (240, 10) at 0, (340, 20) at 600 and (560, 50) at 2000, on team's card. Escape at 3000, and move left at 200 pixels a second. Ada closes at 3150.
3. **Turning back in a corridor loses the card.** With a trigger at 0, 0, 80, 20 and its open card at 300, 0, 200, 200, go from (310, 10) to (150, 10) and straight back, at 200 pixels a second. The card closes 450 ms after the turn.
4. **Tabbing back to a trigger can open nothing.** Focus link at 0 and inside its card at 100, and Escape at 1000 without handing the focus back. Blur twice, as when tabbing through other controls. Focusing link a minute later leaves it closed.
5. **A drift well under `slow_speed` may never count as a pause.** On a large cold trigger, with whole pixels every 16 ms, nothing opened in 2 s for 11 of 30 directions at 200 pixels a second, and for 27 at 220. At 180, all opened.
6. **One event that's stamped far in the future stops every timer,** as when an app passes the date once in place of the time since loading. All later events count as happening then, so no pause opens a card until the app starts a new Hover.
