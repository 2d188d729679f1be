# Reviews

## 2027-01-07, at 7b95316
I read the code and its claims, and tried:
- requests together with Escape, presses, pins, crossings, pauses, the focus and zero delays
- overlapping and hidden triggers, an empty id, and the largest coordinates and times
- 108 fast sweeps over a cold trigger, at 260 to 5,000 pixels a second with moves 1 to 33 ms apart, which opened nothing
- 8,000 more of the project's random sessions with requests, which passed
- 100,000 triggers and 1,000 pinned cards, from a separate program that imports the package

The cases use TICKET.md's page and the default settings, and send each tick that's asked for. Times are in ms, and rectangles are x, y, width, height.

### Bug: passing over a hidden trigger undoes Escape
- **Input:** Ask for team at 0, and Escape at 1000. Ada closes at 1150, so team's trigger is no longer on the screen. Move over the empty page to (340, 20) at 2000, and to (340, 100) at 2010. Ask for team at 3000.
- **Right answer:** Nothing is open. Team's trigger hasn't been entered, so by SPEC.md and rule 4 of NOTES.md its card stays closed, "even if … the app asks for it". That's the answer without the move at 2000.
- **What it did:** Ada and team opened. So whether Escape holds depends on where the mouse happened to pass.
- **It also happens under another card.** Ask for bo at 1500 too, so that both moves are on bo's card. The request at 3000 should leave bo open, but ada and team replaced it.
- **And the other way round, a real visit is missed.** Add a pinnable trigger, note, in its own group, with its area at 600, 600, 20, 20 and its card at 40, 250, 100, 75, which covers half of link. Ask for note at 0, move to (20, 310) at 100, and Escape at 1000, which closes link. Move to (60, 310) at 2000, onto note's card, and back to (20, 310) at 3000. A card hides the triggers under it, so link was left and entered, and should open at 3500 by rule 5. It was still closed at 9000.

### For the owner to decide
README.md or NOTES.md names each of these gaps, so I don't count them as bugs.
1. **After Escape, the app can't ask for that card again, however long it waits.** Move to (240, 10) at 0, Escape at 1000, and move away. An hour later, asking for ada or for team opens nothing. A footnote's link is dead once Escape has closed the footnote, and a restarted tour skips that step. A keyboard user can't reopen a card with a key that sends a request, until they've tabbed away and back. This is the first open question in NOTES.md.
2. **A request can close the card that's being read, without replacing it.** Put note's card at 0, 380, 100, 100. Move to (40, 310) at 0, and onto link's card at (40, 400) at 600. Ask for note at 1000: it covers the pointer, and link closes at 1150, or at 1000 if `close_delay` is zero. Rules 6 and 11 don't allow for that. This is the second open question.
3. **A request can release a waiting pause, which closes a card in a third group.** Add a hover trigger, l2, in the group links, with its area at 282, 0, 10, 30 and its card at 600, 630, 50, 50. Focus link and move to (270, 10) at 0. Move to (285, 12) at 600, onto l2 on the way to ada's card. The tick at 660 leaves link and ada open. Ask for bo at 700: bo and l2 are open, and link has closed though it had the focus. Rule 11 doesn't allow for that, but the ticket also says that a pause carries on.
4. **Removing many triggers takes quadratic time.** One at a time, 10,000 took 1.2 s, 30,000 took 14 s and 100,000 took 161 s, though registering those took 14 ms. An app that clears a large table would freeze, unless it starts a new Hover.
5. **A keyboard's Escape can swallow the next tap.** Focus ada at 0, and Escape at 100. A tap on ada at 200 does nothing, and only a second one opens it.
