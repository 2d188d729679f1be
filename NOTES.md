# Notes

## Open questions about the spec
- **Which card does Escape dismiss when several are open?** The one that opened last, so nested cards close from the inside out, one for each press.
- **Who has to leave and enter a dismissed trigger?** Either the pointer or the focus may do the leaving, and either may do the entering, in that order. So if a card was dismissed with only the focus on its trigger, the pointer's first visit doesn't bring it back, since nothing has left yet.
- **Does a fast pass over a warm trigger open it?** No. The spec only rules that out for a cold one, but a sweep that began at an open tooltip would then set off the whole toolbar.
- **May a nested trigger share a group with a card that it's inside?** No, registering it is refused. Its card could only open by closing that one, which it mustn't outlive.

## Rules that must always hold
1. I never see two cards of one group at once.
2. I never see a card whose parent has closed.
3. Passing quickly over a cold trigger opens nothing.
4. A card that I dismissed with Escape stays closed until I leave its trigger and enter it again.
5. Pausing on a trigger opens its card, and sooner if I was just reading a neighbor's.
6. A card doesn't vanish while I'm pointing at it or on my way to it, unless I ask for that by keyboard.
7. A caller that checks at the time it was given misses nothing, and no card is left stuck open.
