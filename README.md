# hovercards

A Stet package that decides when tooltips and hover cards open and close. You register the triggers and pass in timed events, and it answers with the open cards and the next time to check. It reads no clock and draws nothing.

Add it with `stet add DIR ui/hovercards`, where DIR is this folder.

```stet
import ui/hovercards { Hover, Point, Rect, Trigger }

fn main() {
  var hover = Hover()
  hover.register("bold", Trigger {
    area: Rect(0.0, 0.0, 32.0, 32.0),  // x, y, width, height
    card: Rect(0.0, 40.0, 120.0, 24.0),
    group: "toolbar",
  })

  var view = hover.handle(0ms, :pointer_moved(Point(16.0, 16.0)))

  // In an app, set a timer for next_check, and replace it after each event.
  while view.next_check is some(at) {
    view = hover.handle(at, :tick)
    Console.print("{at.ms()} ms: {view.open.join(", ")}")  // 500 ms: bold
  }
}
```

demo/main.stet is a longer program, with a toolbar and nested cards.

## How it behaves
- **A pause opens a card.** The pointer has to stay on the trigger, still or slow, and a fast move starts the wait again. Once a pass has been found fast, it opens nothing while it keeps up its speed, whatever `jitter` is, unless `warm_delay` is zero. When it stops, the card opens within the delay of its last move. The keyboard's focus opens a card at once.
- **A group shares its warm-up.** While one of its cards is open, and for a moment afterward, the others open sooner. The new card replaces the old one.
- **A corridor leads to the card, and back.** It fans out from 2 pixels around where the pointer left the one, to the whole of the other. While the pointer is in it and keeps getting closer than it has been, the card stays, and triggers on the way don't open.
- **Cards nest.** A trigger with `parent: "ada"` is inside the card of "ada". A card stays open while the pointer or the focus is on it, its trigger or a card nested in it.
- **Escape closes the top card,** which stays closed until its trigger is left and entered again. The pointer enters only by a move or a press that lands on the trigger, where that's showing and uncovered. Landing on whatever covers it is leaving, and a card that opens or closes over a resting pointer is neither.
- **Escape on a nested card leaves a way back.** If the pointer is on that card, or on its way to it, a corridor leads from there to each card that it was nested in. The pointer has to start along one within `close_delay`. If it rests or goes elsewhere, they close then.
- **A press closes the other cards at once.** It counts as a move that leaves no pause, and keeps only the pressed card or the pressed trigger's card, and those that either is nested in. The rest aren't dismissed, and their groups stay warm.

The moves can't always tell a pass from a pause, so a card can still open in two cases:
- **The pass is just setting off,** or has just turned by more than a right angle. From rest, it can take twice `jitter` and two more moves to be found fast. If that's longer than the delay, a card on that stretch opens. With `jitter` at 20, that's the first 45 pixels or so.
- **It's barely above `slow_speed`.** Whole pixels blur its speed, so it has to gain 1.5 pixels on `slow_speed` within the delay, less the longest gap between moves. With the defaults and a move every 8 to 16 ms, a pass over warm triggers is safe from 285 pixels a second.

A corridor has a limit too, which depends on how fast the pointer gains on the card, and not on its speed. **With the defaults, a straight path that gains less than 17 pixels a second can lose the card, or open a neighbor's.** That happens to one that runs nearly parallel to a wide card's edge, even at 200 pixels a second or more. A mouse reports whole pixels, so until it has gained one, such a path looks just like browsing along the row.
- With other settings, the path has to gain a pixel within the neighbor's delay, within `close_delay`, and within `corridor_timeout` less the gap between moves. With a `warm_delay` of zero, its first move onto a warm neighbor has to have gained already.
- A path that wobbles can stray from the corridor, or stop getting closer, even if it gains more than that. It's likeliest when the path is slow or shallow.

If that matters, keep a card narrow and near its trigger, or make it pinnable.

## Kinds of trigger
Give a trigger its kind as you register it, as in `Trigger { area, card, group, kind: :plain }`.

| Kind | Its card | A press on the trigger |
|-|-|-|
| `:hover`, the default | Behaves as above. | Does nothing more. |
| `:plain` | Is a tooltip that the pointer passes through. It hides nothing, pointing at it doesn't hold it, and it has no corridor. Nothing can be nested in it, and focusing inside it counts as a blur. | Dismisses it as Escape would, even before it has opened. |
| `:pinnable` | Is a hover card that can be pinned. | Opens it and pins it, or dismisses it if it was pinned. Another press pins it again, but a press doesn't undo Escape. |

A pinned card and its ancestors stay wherever the pointer and the focus go, and ask for no check. A pause that would replace one of them is dropped, but focusing a trigger still takes its group. A pin ends when its card closes.

## Asking for a card
For a guided tour or a link to a footnote, register the trigger as `:pinnable`, and send `:requested` with its id:

```stet
view = hover.handle(at, :requested("team"))  // If "team" is nested in "ada", both are now open.
```

- The card opens at once and is pinned, just as by a press, even if its trigger is covered or a press had closed it. Any closed cards that it's nested in open first, outermost first, and aren't pinned themselves.
- Each card that opens goes on top and replaces its group's card, even one that's pinned, pointed at or being crossed to. One that's open already keeps its place, and asking again leaves it pinned.
- Other cards stay, so give a tour's steps one group if each should replace the last. A card that nothing holds any more, as when the new one covers the pointer, closes after `close_delay`.
- The pointer and the focus don't move. A pause carries on, unless its trigger is now hidden or a pin holds its group.
- For an unknown id, or a hover or plain trigger, it's only a `:tick`.
- **A request doesn't undo Escape.** If that dismissed the card or one that it's nested in, the request is only a `:tick` too, until that trigger is left and entered again. Look for the id in `open` to tell whether it worked.
- **To restart a tour, clear the Escape:** `remove` the dismissed trigger, send a `:tick`, and `register` it again, along with any that were nested in it. Without the `:tick`, the dismissal survives.
- If a click is what asks for the card, send `:pressed` first. A press that came afterward would close the card.

## Calls
| Call | What it does |
|-|-|
| `Hover()`, `Hover(Settings { … })` | Starts with no triggers. |
| `register(id, trigger)` | Adds a trigger. It fails if the id is taken, the parent is unknown or plain, or an ancestor has the same group. |
| `place(id, area, card)` | Moves a trigger and its card. It fails if the id is unknown. |
| `remove(id)` | Removes a trigger and all that's nested in it. It fails if the id is unknown. |
| `handle(at, event)` | Returns a `View`. Its `open` lists ids from the bottom card to the top, and its `next_check` is when to send `:tick`, if at all. |

The events are `:pointer_moved(point)`, `:pressed(point)`, `:pointer_left`, `:focus(id)`, `:focus_in_card(id)`, `:blur`, `:escape`, `:requested(id)` and `:tick`.

- Send a `:tick` after changing the layout, too.
- Send every pointer move. A gap between two of them that's as long as a delay looks like a pause.
- Send `:pressed` when a mouse button goes down, anywhere on the page.
- For a tap, send `:pressed(point)`, and then `:pointer_left` when the finger lifts. Otherwise the pointer seems to rest there, and holds the card. Send no moves for a finger, nor for the mouse events that a browser makes up after a tap. A tap opens only a pinnable card.
- Send `:focus` for the keyboard's focus, as with CSS's `:focus-visible`, and `:blur` when a click or a tap moves it. Otherwise the focus holds a clicked trigger's card after the pointer has left.
- On Escape, if the focus is inside the top card, hand it back first. Move it to that card's trigger, which is the last id in `open`, and send `:focus(id)` and then `:escape`. The focus then holds the parent throughout. In the other order, a `close_delay` of zero closes the parent before the focus is back.
- A time is a Duration since any start that you choose. All rectangles, nested or not, are in the pointer's coordinates.
- Numbers have to be finite, and times, sizes and settings can't be negative. The types check that at run time, and panic.
- An event or a removal looks at every trigger. A pointer move took about 3 µs with 1,000 of them, and 2 ms with 100,000. A request that opened 100 nested cards took 0.5 ms, and one that opened 1,000 took 250 ms.

| Setting | Default | Meaning |
|-|-|-|
| `open_delay` | 500ms | The pause that a cold trigger needs. It has to be more than zero. |
| `warm_delay` | 60ms | The pause that a warm one needs. With zero, even a fast pass opens it. |
| `warm_period` | 500ms | How long a group stays warm after its card closes. |
| `close_delay` | 150ms | How long a card stays once nothing holds it. |
| `corridor_timeout` | 300ms | How long a pointer in a corridor may go without getting closer. |
| `slow_speed` | 250.0 | The most pixels a second that still count as a pause. |
| `jitter` | 4.0 | The pixels that an unsteady hand may stray. |

## What's proved
These hold for any settings, layout and series of calls, though a timer is cut off at the end of Duration's range, some 36,000 years on. Most are claims on `handle`, and those that span several calls are in proofs/laws.stet.

Below, a request *replaces* a card if it opens another in that card's group, or in the group of a card that it's nested in. A pin *holds* the groups of the pinned card and of the cards that it's nested in.
- **At most one card of each group is open.**
- **An open card's parent is open too,** and comes before it. Removing a trigger removes just what's nested in it.
- **A fast pass opens nothing.** A card opens only once the pointer has been on its trigger for `open_delay` with no fast move. `warm_delay` is enough only if its group showed a card during that wait, or within `warm_period` before it. Nor does it open until its pause's delay has gone by since the last move that kept up a fast pass, unless later moves have shown that pass to be over. Only the focus, a press on a pinnable trigger, or a request for the card or one nested in it can skip the wait.
- **Escape dismisses the top card,** and a dismissed card isn't shown. While its trigger stays registered, the dismissal lasts until the trigger has been left and the pointer or the focus enters it. The pointer enters only by a move or a press that lands on the trigger, where that's showing and uncovered. A dismissal by a press can also be undone by a press on a pinnable trigger, or by a request for that card or one nested in it.
- **Moving off a dismissed trigger and back ends the dismissal,** if the pointer was on the trigger or that had been left already. A move onto something that covers it counts as moving off.
- **A pause opens its card.** If the pointer moves onto a trigger that isn't dismissed and rests there, and no pin holds its group, a `:tick` after `open_delay` shows its card, or after `warm_delay` if a neighbor's was open. A crossing can hold that up, but not past `corridor_timeout`.
- **A pause carries on.** A request ends it only by taking its group, covering the pointer or replacing the card that the trigger is in. `:focus_in_card` ends it only if that card, or one that it's nested in, is in the pause's group. That isn't proved of `:focus`, even on a trigger inside a card.
- **A card stays while it's pointed at,** which means that the pointer is on it, its trigger or a trigger inside it. Only `:escape`, `:focus`, `remove`, a press that dismisses it, or a request that replaces it or covers the pointer can close it then. For a plain tooltip, only its trigger counts.
- **A card stays while it's being crossed to.** A move that gets closer along its corridor doesn't close it, unless `corridor_timeout` is zero. Until the pointer strays or stalls, nor does a `:tick`, a `:blur`, `:focus_in_card` or a request that doesn't replace it. A press on the way does.
- **Escape leaves a way to the cards around the one that it closes.** If the pointer was on that card and outside one of those, a next move that gets closer along a corridor from there doesn't close it, unless `corridor_timeout` is zero. If a crossing for that card was under way already, it gets no new corridor.
- **A plain tooltip hides nothing.** A move or a press lands on the top card there that isn't plain, or else on the page. It finds the trigger there that was registered last. Nesting a trigger in a plain tooltip is refused, and focusing inside one leaves nothing focused.
- **A press closes the other cards,** and leaves no pause. Only the cards that the pointer holds there can stay. On a plain trigger or a pinned card's, it dismisses the card and cools the group, and it dismisses and cools nothing else. On any other pinnable trigger it pins the card, unless Escape has dismissed that. Only that and a request pin a card.
- **A request opens its card and pins it,** if it's pinnable and Escape hasn't dismissed it or a card around it. Any other request does exactly what a `:tick` would. It pins no other card, and doesn't move the pointer. The focus stays too, unless it was in a card that has closed.
- **A request closes only the cards that it replaces.** That's proved of the request's own answer, when no pause or closing is due and `close_delay` isn't zero. A card can still close afterward, if the request took away what held it. And a pause that was waiting for a crossing can open with the request, and close its own group's card.
- **A pinned card stays,** and stays pinned, through every event but a press, an Escape that finds it on top, the focus opening a card in a group that a pin holds, or a request that replaces it. With only pinned cards and their ancestors open, and no pause in another group, no check is asked for.
- **`next_check` misses nothing.** It's always in the future, and with the layout unchanged, a `:tick` before then would show the same cards.
- **No card is left stuck open.** Each open card is held by the pointer, the focus, a crossing, a pin or a nested card, or else a check is asked for within `close_delay`. Once the pointer and the focus have left, a `:tick` after `close_delay` shows only pinned cards and their ancestors. No call leaves the focus on a trigger or a card that's gone.
- **No call panics,** given values that fit their types.

## What's only tested
The proofs take these as the code works them out:
- whether a move is fast, keeps up a pass or shows it to be over, and whether a point is in a rectangle, in a corridor or closer to its goal
- where a corridor starts and ends, except after Escape, and that a stall takes the whole of `corridor_timeout`
- what's on a trigger at the moment that it's dismissed, what besides a move counts as leaving it, and whether the focus is only being handed back

These have no proof:
- that an early `:tick` makes no difference to later calls
- that coming back to a dismissed trigger by the focus or by a press ends the dismissal
- that the focus opens a card, holds it, and takes its group from a pause
- that `:escape`, `:focus` and `remove` close no more cards than they should, apart from the rule for pinned cards above
- that a press keeps the order of the cards that stay, keeps their pins, and doesn't move the focus
- that a request keeps the order of the cards that stay and puts the new ones on top, and that if a timer runs out with it, only that timer closes any other card
- that a plain tooltip has no corridor
- that kinds, presses and requests change no answer for a program that doesn't use them
- that a card stays for the whole of `close_delay`
- that Escape and a removal cool a group, and the other small rules in NOTES.md
- that `register` accepts a valid trigger, and which error it gives for another

Random sessions, with random settings and changing layouts, check the early `:tick`, and the rules of NOTES.md from the outside, with and without kinds, presses and requests. Those that have no requests are also compared with recorded answers. Random passes and straight paths check the limits on speed and on corridors that are given above. Examples test the rest, and each setting on both sides of its default.

The ranges of numbers, times and settings are checked at run time, where the caller makes them.
