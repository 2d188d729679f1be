# Notes

## Rules that must always hold
1. I never see two cards of one group at once.
2. I never see a card whose parent has closed.
3. Passing quickly over a cold trigger opens nothing, whatever the jitter is. README.md gives the limits, where the moves can't settle it.
4. A card that I dismissed with Escape stays closed until I really leave its trigger and enter it again, even if I press it or the app asks for it. Then it does open. A request for it, or for a card inside it, does only what a tick would.
5. Pausing on a trigger opens its card, and sooner if I was just reading a neighbor's, unless that would close a pinned card.
6. A card doesn't vanish while I'm pointing at it or on my way to it, unless I ask for that by keyboard or by a press, or the app removes it or asks for a card that replaces it or covers the pointer. Dismissing a card inside it isn't asking for that. README.md gives the limits of a corridor.
7. A caller that checks at the time it was given misses nothing, and no card is left stuck open, unless a pin holds it.
8. A pinned card closes only by a press, Escape, the focus opening another card, the app asking for another, or a removal. Moving the pointer, a blur or waiting never closes it.
9. A plain tooltip never hides anything from my pointer or my press, and my pointer holds it only from its trigger.
10. Asking for a card closes only the cards that it replaces, and those nested in them. A card that it leaves with nothing to hold it closes after `close_delay`, like any other. With a delay of zero, that's in the same answer.

## Other rules that a user would notice
### Pauses
- Only moving the pointer starts a pause. A trigger that scrolls under a resting pointer, or is uncovered there, stays closed, and a pause that a press or a pin has dropped doesn't start again by itself.
- A slow drift is a move: steps add up from the last point that counted as one.
- Once a pass has been found fast, it opens no warm trigger either while it keeps up its speed, unless `warm_delay` is zero. When it stops, the card opens within the delay of its last move.
- A step within the jitter keeps up a pass only if it outruns `slow_speed` and leads away from where the pass came. It holds up a pause that's due, but doesn't restart it, so it costs nothing if later moves show that it was a tremor.
- A pause's delay is settled when it begins, even if the group then warms up or cools. The pause survives its trigger being registered again before the next event, but only in the same group.
- Escape and a press each drop a pause. A press drops even one that needs no more time, because `warm_delay` is zero or the caller is late.
- Escape, or removing the trigger of an open card, leaves that card's group cold.

### Corridors
- A corridor fans out from 2 pixels around where the pointer left the trigger or the card, to the whole of the other. Only getting closer than before counts, however slow, shallow or unsteady the crossing is, since browsing along a row mustn't get slower.
- A pinned card keeps its corridor, so triggers on the way to it or to its ancestors don't open. Such a crossing asks for a check only while it's holding up a pause that's due.
- Escape leaves a way back to the outer cards for a pointer that's still crossing to the nested card, as for one that's on it. It starts no corridor to an outer card whose own crossing is under way, and doesn't end that one.
- With a `close_delay` of zero, an outer card that nothing else holds closes in the Escape's own answer, so there's no time to set off.

### Dismissals
- Escape dismisses the card that opened last, pinned or not, so nested cards close from the inside out, one at a time.
- The pointer enters a dismissed trigger only by a move or a press that lands on it, where it's showing and uncovered. Landing on whatever covers it is leaving, and a card that opens or closes over a resting pointer is neither.
- Either the pointer or the focus may leave a dismissed trigger, and either may then enter it. So if a card was dismissed with only the focus on its trigger, the pointer's first visit or tap doesn't bring it back.
- If Escape uncovers the card's own trigger under the pointer, the pointer counts as being on it. A dismissed trigger that scrolls away from a resting pointer has been left, but scrolling back doesn't enter it.
- A card that's dismissed with only the pointer inside it opens on the next pause on its trigger. If the focus was inside it, at any depth, the focus counts as being on the trigger until it turns up on some trigger or card. So handing it back doesn't reopen the card. That includes a focus that was lost when a card inside it was dismissed, but not once the card has closed and opened again.
- When Escape closes the nested card that had the focus, its parent stays only for `close_delay`, unless the pointer, a crossing or a pin holds it, or the app hands the focus back.
- A dismissal ends when its trigger is removed, unless the same id is registered again before the next event. Restoring the focus to it then doesn't reopen the card.

### Presses and requests
- A press also counts as a move. The other cards that it closes aren't dismissed, and their groups stay warm.
- A pinned card and those around it ask for no check, and a pause that would replace one of them is dropped. A pin ends when its card closes.
- A press on a pinned card, or on something nested in it, leaves it pinned.
- A press on a pinnable trigger that Escape has dismissed still closes the other cards. A press on a plain trigger that's dismissed already has to be followed by leaving and entering, as the first was.
- A request opens its card even if the trigger is covered or a press had dismissed it. The closed cards around it open first, outermost first, whether they're pinnable or hover cards. That ends their dismissals by a press, but doesn't pin them.
- Each card that a request opens goes on top, and replaces even a card that's pointed at or being crossed to. One that's open already keeps its place, and its pin.
- A request moves neither the pointer nor the focus. A pause carries on through it, unless its trigger is now hidden or a pin holds its group. If the request ends the crossing that a pause was waiting for, that pause opens its card in the same answer, and so replaces its own group's.

### The focus
- Whichever of the pointer and the focus acted last wins a group. When the focus takes it, by moving to a trigger or anywhere in its card, a resting pointer doesn't take it back until it moves. A card that the pointer replaced doesn't return just because its trigger is still focused.
- The focus is forgotten when the card that it was in closes, or its trigger is removed, even if that's registered again at once. Focusing an unknown or hidden trigger, or the inside of a plain tooltip, counts as a blur.

### Layout and time
- An open card that isn't plain hides the triggers under it, and cuts off its own nested triggers at its edges. Where triggers overlap, the one that was registered last wins.
- If a nested trigger's parent is plain and also shares its group, `register` fails with `:plain_parent`.
- If the caller is late, its event is applied before any overdue timer. So no card opens for a trigger that the pointer has since left, and a card that's still showing can still be reached.
