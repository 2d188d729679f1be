# hovercards

A Stet package that decides when tooltips and hover cards open and close. You register the triggers and pass in timed events, and it answers with the open cards and the next time to check. It reads no clock and draws nothing.

Add it with `stet add DIR ui/hovercards`, where DIR is this folder.

```stet
import ui/hovercards { Hover, Point, Rect, Trigger }

fn main() {
  var hover = Hover()
  hover.register("bold", Trigger {
    area: Rect(0.0, 0.0, 32.0, 32.0),  // x, y, width, height
    card: Rect(0.0, 40.0, 120.0, 24.0),
    group: "toolbar",
  })

  var view = hover.handle(0ms, :pointer_moved(Point(16.0, 16.0)))

  // In an app, set a timer for next_check, and replace it after each event.
  while view.next_check is some(at) {
    view = hover.handle(at, :tick)
    Console.print("{at.ms()} ms: {view.open.join(", ")}")  // 500 ms: bold
  }
}
```

demo/main.stet is a longer program, with a toolbar and nested cards.

## How it behaves
- **A pause opens a card.** The pointer has to stay on the trigger, still or slow, and a fast move starts the wait again. The keyboard's focus opens a card at once.
- **A group shares its warm-up.** While one of its cards is open, and for a moment afterward, the others open sooner. The new card replaces the old one.
- **A corridor leads to the card, and back.** It fans out from where the pointer left the one to the whole of the other. While the pointer is in it and getting closer, the card stays, and triggers on the way don't open.
- **Cards nest.** A trigger with `parent: "ada"` is inside the card of "ada". A card stays open while the pointer or the focus is on it, its trigger or a card nested in it.
- **Escape closes the top card,** which stays closed until its trigger is left and entered again.

## Calls
| Call | What it does |
|-|-|
| `Hover()`, `Hover(Settings { … })` | Starts with no triggers. |
| `register(id, trigger)` | Adds a trigger. It fails if the id is taken, the parent is unknown, or an ancestor has the same group. |
| `place(id, area, card)` | Moves a trigger and its card. It fails if the id is unknown. |
| `remove(id)` | Removes a trigger and all that's nested in it. It fails if the id is unknown. |
| `handle(at, event)` | Returns a `View`. Its `open` lists ids from the bottom card to the top, and its `next_check` is when to send `:tick`, if at all. |

The events are `:pointer_moved(point)`, `:pointer_left`, `:focus(id)`, `:focus_in_card(id)`, `:blur`, `:escape` and `:tick`.

- Send a `:tick` after changing the layout, too.
- Send `:focus` for the keyboard's focus, as with CSS's `:focus-visible`, and `:blur` when a click moves it. Otherwise a clicked button keeps its tooltip.
- A time is a Duration since any start that you choose. All rectangles, nested or not, are in the pointer's coordinates.
- Numbers have to be finite, and times, sizes and settings can't be negative. The types check that at run time, and panic.
- An event or a removal looks at every trigger. A pointer move took about 3 µs with 1,000 of them, and 2 ms with 100,000.

| Setting | Default | Meaning |
|-|-|-|
| `open_delay` | 500ms | The pause that a cold trigger needs. It has to be more than zero. |
| `warm_delay` | 60ms | The pause that a warm one needs. With zero, even a fast pass opens it. |
| `warm_period` | 500ms | How long a group stays warm after its card closes. |
| `close_delay` | 150ms | How long a card stays once nothing holds it. |
| `corridor_timeout` | 300ms | How long a pointer in a corridor may go without getting closer. |
| `slow_speed` | 250.0 | The most pixels a second that still count as a pause. |
| `jitter` | 4.0 | The pixels that an unsteady hand may stray. |

## What's proved
These are proved of each call of `handle`.
- At most one card of each group is open.
- An open card's parent is open too, and comes before it.
- A card opens only when its trigger is focused or an earlier pause on it has run its time, and never on a fast move. The exception is a warm group when `warm_delay` is zero. Measuring the speed, finding the trigger under the pointer, and choosing the cold or the warm delay are only tested.
- Escape dismisses the top card, and a dismissed card isn't shown. While its trigger stays registered, the dismissal ends only when the pointer or the focus enters it after it was seen to be left. Keeping track of what's on the trigger, and what has left it, is only tested.

## What's only tested
That a pause does open a card, the warm-up, the corridors, the close delay and `next_check` are tested by example. Random sessions on changing layouts also check the four rules above from the outside, and that the card under the pointer stays, that an early `:tick` changes nothing, and that no card is left stuck open. That `handle` never panics is tested, and not proved.
