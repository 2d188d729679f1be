// The two pages that the tests share. No id is on both.
import hovercards { Hover, Kind, Rect, Settings, Trigger }

pub const buttons: List<Text> = ["bold", "italic", "underline", "strike", "code", "quote"]

// A page of hover triggers. The toolbar's buttons are 32 pixels square, in a row from (0, 0), with
// tooltips under them. Lower down is a list of two people. Their cards are well to the right, and
// Kim's has a club in it, whose own card has a badge.
pub fn hover_page(settings: Settings = Settings {}) -> Hover {
  var hover = Hover(settings)
  for index, id in buttons {
    x = F64(index) * 32.0
    hover.register(id, Trigger {
      area: Rect(x, 0.0, 32.0, 32.0),
      card: Rect(x - 44.0, 40.0, 120.0, 24.0),
      group: "toolbar",
    })
  }

  profile = Rect(200.0, 200.0, 200.0, 200.0)
  hover.register("kim", Trigger {
    area: Rect(0.0, 200.0, 100.0, 20.0),
    card: profile,
    group: "people",
  })

  hover.register("lou", Trigger {
    area: Rect(0.0, 220.0, 100.0, 20.0),
    card: profile,
    group: "people",
  })

  hover.register("club", Trigger {
    area: Rect(300.0, 300.0, 80.0, 20.0),
    card: Rect(480.0, 260.0, 100.0, 100.0),
    group: "clubs",
    parent: "kim",
  })

  hover.register("badge", Trigger {
    area: Rect(540.0, 270.0, 20.0, 20.0),
    card: Rect(600.0, 270.0, 60.0, 20.0),
    group: "badges",
    parent: "club",
  })

  hover
}

// A page with each kind of trigger. Two plain buttons make a rail, where the tooltip of the first
// covers the second. Two people are pinnable, and so is the team in Ada's card.
pub fn mixed_page(settings: Settings = Settings {}) -> Hover {
  rows: List<(Text, Kind, Text, Rect, Rect)> = [
    ("r0", :plain, "rail", Rect(0.0, 0.0, 32.0, 32.0), Rect(0.0, 36.0, 120.0, 24.0)),
    ("r1", :plain, "rail", Rect(0.0, 32.0, 32.0, 32.0), Rect(0.0, 68.0, 120.0, 24.0)),
    ("ada", :pinnable, "people", Rect(200.0, 0.0, 80.0, 20.0), Rect(300.0, 0.0, 200.0, 200.0)),
    ("bo", :pinnable, "people", Rect(200.0, 40.0, 80.0, 20.0), Rect(300.0, 0.0, 200.0, 200.0)),
    ("team", :pinnable, "teams", Rect(310.0, 10.0, 60.0, 20.0), Rect(520.0, 0.0, 100.0, 100.0)),
    ("link", :hover, "links", Rect(0.0, 300.0, 80.0, 20.0), Rect(0.0, 330.0, 200.0, 100.0)),
  ]

  var hover = Hover(settings)
  for (id, kind, group, area, card) in rows {
    parent: Text? = if id == "team" { "ada" } else { none }
    hover.register(id, Trigger { area, card, group, parent, kind })
  }

  hover
}
