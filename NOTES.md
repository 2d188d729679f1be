# Notes

## Open questions about the spec
- **Which card does Escape dismiss when several are open?** The one that opened last, so nested cards close from the inside out, one for each press.
- **Who has to leave and enter a dismissed trigger?** Either the pointer or the focus may do the leaving, and either may do the entering, in that order. So if a card was dismissed with only the focus on its trigger, the pointer's first visit doesn't bring it back, since nothing has left yet.
- **Does a fast pass over a warm trigger open it?** No. The spec only rules that out for a cold one, but a sweep that began at an open tooltip would then set off the whole toolbar.
- **May a nested trigger share a group with a card that it's inside?** No, registering it is refused. Its card could only open by closing that one, which it mustn't outlive.
- **How unsteady may a slow crossing be?** A corridor starts 2 pixels around the pointer, and only getting closer counts. So at 100 pixels a second or less, a wobbly or nearly parallel approach can still lose its card. Allowing the whole of `jitter` there would lose fewer, but more often make someone who's browsing wait `corridor_timeout` for a neighbor.
- **Does a parent stay when Escape closes the nested card that had the focus?** Only for `close_delay`, unless the pointer holds it or the app hands the focus back. With no `close_delay`, one press closes both. The focus could fall back to the parent instead, but that would stay open for good in an app that hands nothing back.
- **Is a slow drift a move?** Yes, steps add up from the last point that counted as a move. So a pointer that came to rest at the edge of `jitter` "moves" with one more pixel. Measuring each step alone would never notice a slow hand.

## Rules that must always hold
1. I never see two cards of one group at once.
2. I never see a card whose parent has closed.
3. Passing quickly over a cold trigger opens nothing.
4. A card that I dismissed with Escape stays closed until I leave its trigger and enter it again.
5. Pausing on a trigger opens its card, and sooner if I was just reading a neighbor's.
6. A card doesn't vanish while I'm pointing at it or on my way to it, unless I ask for that by keyboard or the app removes it.
7. A caller that checks at the time it was given misses nothing, and no card is left stuck open.

## Other rules that a user would notice
- Only moving the pointer starts a pause. A trigger that scrolls under a resting pointer, or is uncovered there, stays closed.
- A pause's delay is settled when it begins, even if the group then warms up or cools. The pause survives its trigger being registered again before the next event, but only in the same group.
- The latest request wins a group. When the focus takes it, by moving to a trigger or anywhere in its card, a resting pointer doesn't take it back until it moves, and a card that the pointer replaced doesn't return just because its trigger is still focused.
- Escape also cancels a pause that's under way. Escape, or removing the trigger of an open card, leaves that card's group cold.
- A card that's dismissed with only the pointer inside it opens on the next pause on its trigger. If the focus was inside it, at any depth, the focus counts as being on the trigger until it turns up on some trigger or card. So handing it back doesn't reopen the card.
- A dismissal ends when its trigger is removed, unless the same id is registered again before the next event. Restoring the focus to it then doesn't reopen the card.
- An open card hides the triggers under it, and cuts off its own nested triggers at its edges. Where triggers overlap, the one that was registered last wins.
- The focus is forgotten when the card that it was in closes, or its trigger is removed, even if that's registered again at once. Focusing an unknown or hidden trigger counts as a blur.
- An event that's stamped earlier than the one before it counts as happening at that one's time.
- If the caller is late, its event is applied before any overdue timer. So no card opens for a trigger that the pointer has since left, and a card that's still showing can still be reached.
