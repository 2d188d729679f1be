# hovercards

This Stet package decides when tooltips and hover cards open and close. Sweeping across a toolbar opens nothing, browsing it slowly doesn't mean waiting at every button, and a card stays open while the pointer crosses to it.

You tell the package where things are and what the user does. It tells you which cards to show, and when to ask again. It reads no clock and draws nothing.

## A first program
Add the package with `stet add DIR ui/hovercards`, where DIR is this folder. A *trigger* is what the user points at, and its *card* is what opens.

```stet
import ui/hovercards { Hover, Point, Rect, Trigger }

fn main() {
  var hover = Hover()
  hover.register("bold", Trigger {
    area: Rect(0.0, 0.0, 32.0, 32.0),  // x, y, width, height
    card: Rect(0.0, 40.0, 120.0, 24.0),
    group: "toolbar",
  })

  // The pointer stops on the button.
  var view = hover.handle(0ms, :pointer_moved(Point(16.0, 16.0)))

  // An app would set a timer for next_check, and replace it after each event.
  while view.next_check is some(at) {
    view = hover.handle(at, :tick)
    Console.print("{at.ms()} ms: {view.open.join(", ")}")
  }
}
```

It prints `500 ms: bold`. demo/main.stet is a longer program, with a toolbar and nested cards.

## Calls
| Call | What it does |
|-|-|
| `Hover()`, `Hover(Settings { … })` | It starts with no triggers. |
| `register(id, trigger)` | It adds a trigger. It fails if the id is taken, the parent is unknown or plain, or a card around it has the same group. |
| `place(id, area, card)` | It moves a trigger and its card, and fails if the id is unknown. |
| `remove(id)` | It removes a trigger and all that's nested in it, and fails if the id is unknown. |
| `handle(at, event)` | It returns a `View`, whose `open` lists ids from the bottom card to the top. Its `next_check` is when to send `:tick`, if at all. |

A time is a Duration since any start that you choose. All rectangles, nested or not, are in the pointer's coordinates.

| Event | When to send it |
|-|-|
| `:pointer_moved(point)` | Send every move, since a long gap between two looks like a pause. |
| `:pressed(point)` | A mouse button or a finger has gone down, anywhere on the page. |
| `:pointer_left` | The pointer has left the window, or a finger has lifted. |
| `:focus(id)` | The keyboard's focus has moved to a trigger, as with CSS's `:focus-visible`. |
| `:focus_in_card(id)` | It has moved to something else in that trigger's card. |
| `:blur` | It has gone elsewhere, or a click or a tap has moved it. |
| `:escape` | Escape was pressed. If the focus is inside the top card, first move it to that card's trigger and send `:focus(id)`, so that it holds any outer card. |
| `:requested(id)` | Your app wants to show a card. |
| `:tick` | The time in `next_check` has come, or you've changed the layout. |

Send no moves for a finger, nor for the mouse events that a browser makes up after a tap. A tap opens only a pinnable card.

| Setting | Default | Meaning |
|-|-|-|
| `open_delay` | 500ms | This is the pause that a cold trigger needs. It has to be more than zero. |
| `warm_delay` | 60ms | This is the pause that a warm one needs. With zero, even a fast pass opens it. |
| `warm_period` | 500ms | A group stays warm for this long after its card closes. |
| `close_delay` | 150ms | A card stays for this long once nothing holds it. |
| `corridor_timeout` | 300ms | A pointer in a corridor may go this long without getting closer. |
| `slow_speed` | 250.0 | Up to this many pixels a second still count as a pause. |
| `jitter` | 4.0 | An unsteady hand may stray by this many pixels. |

## How it behaves
- **A pause opens a card.** The pointer has to stay on the trigger, still or slow, and a fast move starts the wait again. The keyboard's focus opens a card at once.
- **A group shows one card at a time.** While one is open, and for a moment afterward, the group is *warm*, and its other cards open sooner.
- **A corridor leads from a trigger to its card, and back.** While the pointer keeps getting closer along it, the card stays, and triggers on the way don't open.
- **Cards nest.** A trigger with `parent: "ada"` is inside the card of "ada". A card stays open while the pointer or the focus is on it, its trigger or a card nested in it.
- **Escape dismisses the top card,** which stays closed until its trigger is left and entered again. If the pointer was on a nested card, it has `close_delay` to set off for one around it.
- **A press closes the other cards at once.** It keeps only the pressed card or the pressed trigger's card, and those around it.

Give a trigger its kind as you register it, as in `Trigger { area, card, group, kind: :plain }`.

| Kind | Its card | A press on the trigger |
|-|-|-|
| `:hover`, the default | It behaves as above. | It does nothing more. |
| `:plain` | It's a tooltip that the pointer passes through. It has no corridor, and can't hold the focus or other triggers. | It dismisses the tooltip as Escape would, even before that has opened. |
| `:pinnable` | It's a hover card that can be pinned. | It opens and pins the card, or dismisses it if it was pinned. Another press pins it again, but no press undoes Escape. |

A pinned card and those around it stay wherever the pointer goes. A pause never replaces them, but focusing another trigger of their group does.

## Asking for a card
For a guided tour or a link to a footnote, register the trigger as `:pinnable`, and send `:requested(id)`. The card opens at once and is pinned, after any closed cards that it's nested in. For any other id, a request is only a `:tick`.

- Each card that opens replaces its group's card, even a pinned one. Other cards stay, so give a tour's steps one group if each should replace the last.
- If a click is what asks for the card, send `:pressed` first, or the press would close it.
- A request doesn't undo Escape, for its card or for one around it. Look for the id in `open` to tell whether it worked.
- To clear an Escape and restart a tour, `remove` the dismissed trigger, send a `:tick`, and `register` it again, along with any that were nested in it. Without the `:tick`, the dismissal survives.

NOTES.md has the smaller rules.

## Limits
The moves can't always tell a pass from a pause.
- **A pass can open a card as it sets off,** or just after it turns by more than a right angle. From rest, it can take twice `jitter` and two more moves to be found fast, and a shorter delay runs out first. With `jitter` at 20, that's the first 45 pixels or so.
- **A pass barely above `slow_speed` can open one too,** since whole pixels blur its speed. It has to gain 1.5 pixels on `slow_speed` within the delay, less the longest gap between moves. With the defaults and a move every 8 to 16 ms, a pass over warm triggers is safe from 285 pixels a second.
- **A drift a little under `slow_speed` may never count as a pause,** for the same reason. With the defaults and a move every 16 ms, some directions open nothing at 200 pixels a second, though all do at 180.

Nor can they always tell a crossing from browsing. If that matters, keep a card narrow and near its trigger, or make it pinnable.
- **A path that gains less than 17 pixels a second on its card can lose it,** or open a neighbor's. That happens to one that runs nearly parallel to a wide card's edge, however fast it is. With other settings, it has to gain a pixel within the neighbor's delay, within `close_delay`, and within `corridor_timeout` less the gap between moves. With a `warm_delay` of zero, its first move onto a warm neighbor has to have gained already.
- **A path that wobbles can lose the card,** by straying from the corridor or not getting closer. That's likeliest when it's slow or shallow.
- **Turning back in a corridor can lose the card.** A pointer that has left the card for its trigger is only on course while it gets closer to the trigger. If it turns round, it has to be back on the card before `corridor_timeout` and then `close_delay` have run out.

The rest are about what you pass in.
- **One event that's stamped far ahead stops the timers,** as when an app passes the date by mistake. The clock never goes back, so each event with an earlier stamp counts as happening at that time. Start a new Hover to recover.
- **Removing triggers one at a time takes quadratic time.** Removing 20,000 took about 6 seconds, so start a new Hover to clear a large page.
- **An event can look at every trigger.** A pointer move took a few microseconds with 1,000 of them, and 2 ms with 100,000. A request that opened 1,000 nested cards took 250 ms.
- **A number that isn't finite panics,** and so does a negative time, size or setting. The types check that where you make the value.

## What's proved
These hold for any settings, layout and series of calls, though a timer is cut off at the end of Duration's range, some 36,000 years on. src/rules.stet has the exact rules for one event, and proofs/laws.stet has those that span several calls.

- **At most one card of each group is open, and a card's parent is open under it.** Removing a trigger removes just what's nested in it.
- **A fast pass opens nothing.** A card opens only once the pointer has been on its trigger for the whole delay with no fast move, and the shorter delay applies only in a warm group. Only the focus, a request or a press on a pinnable trigger skips the wait.
- **A pause opens its card.** If the pointer moves onto a trigger and rests there, a `:tick` after `open_delay` shows the card, unless that's dismissed or a pin holds its group. `warm_delay` is enough if a neighbor's was open. A crossing can hold it up, but not past `corridor_timeout`.
- **A card stays while the pointer is on it or its trigger,** or just on the trigger for a plain tooltip. Only `:escape`, `:focus`, `remove`, a press that dismisses it, or a request that replaces it or covers the pointer can close it then.
- **A card stays while it's being crossed to.** Unless `corridor_timeout` is zero, a move that gets closer along its corridor doesn't close it, and nor does waiting, until the pointer strays or stalls. If the pointer is on a nested card, Escape leaves it a corridor to each outer card that it isn't over or crossing to already.
- **Escape dismisses the top card, and a dismissed card isn't shown.** While its trigger stays registered, Escape's dismissal lasts until the trigger is left and entered again. If the pointer was on the trigger, moving off it and back is enough.
- **A plain tooltip hides nothing** from a move or a press, and nothing can be nested in one.
- **A press closes the other cards,** and dismisses or pins as the table of kinds says.
- **A request opens a pinnable card and pins it,** unless Escape has dismissed it or one around it. Any other request does exactly what a `:tick` would. If no pause or closing is due and `close_delay` isn't zero, a request's own answer closes only the cards that it replaces and those inside them.
- **A pinned card stays** through every event but a press, an Escape that finds it on top, a request that replaces it, or the focus opening a card in a group that a pin holds.
- **`next_check` misses nothing.** It's always in the future, and with the layout unchanged, a `:tick` before then would show the same cards.
- **No card is left stuck open.** Once the pointer and the focus have left, a `:tick` after `close_delay` shows only pinned cards and those around them.
- **No call panics,** given values that fit their types.

## What's only tested
The proofs take some judgments as the code makes them. They include whether a move is fast, whether a point is in a rectangle or a corridor, where a corridor starts and ends, and when a crossing stalls. They also include what's on a trigger as it's dismissed, what besides a move counts as leaving it, and whether the focus is only being handed back.

These rules have tests but no proof:
- The focus opens a card, holds it, and takes its group from a pause.
- Coming back to a dismissed trigger by the focus or by a press ends the dismissal.
- A card stays for the whole of `close_delay`, and Escape, the focus and a removal close no more cards than they should.
- A press or a request keeps the order of the cards that stay, and a press keeps their pins and doesn't move the focus.
- A plain tooltip has no corridor, and Escape and a removal cool a group.
- An early `:tick` makes no difference to later calls.
- `register` accepts a valid trigger, and gives the right error for another.

Random sessions check the rules of NOTES.md from the outside, with random settings and changing layouts. Two sets of them, which have no requests, are also compared with recorded sums of their answers. The sums were last recorded after kinds, presses and requests had been added, so they show only that those answers haven't changed since. Random passes and straight paths check the speeds above at which a pass or a crossing is safe. Examples test the smaller rules, and each setting on both sides of its default.
