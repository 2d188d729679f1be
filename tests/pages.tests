// The two pages that the tests share. No id is on both.
import hovercards { Hover, Kind, Point, Rect, Settings, Trigger }

pub const buttons: List<Text> = ["bold", "italic", "underline", "strike", "code", "quote"]

// A page of hover triggers. The toolbar's buttons are 32 pixels square, in a row from (0, 0), with
// tooltips under them. Lower down is a list of two people. Their cards are well to the right, and
// Kim's has a club in it, whose own card has a badge.
pub fn hover_page(settings: Settings = Settings {}) -> Hover {
  var hover = Hover(settings)
  for index, id in buttons {
    x = F64(index) * 32.0
    hover.register(id, Trigger {
      area: Rect(x, 0.0, 32.0, 32.0),
      card: Rect(x - 44.0, 40.0, 120.0, 24.0),
      group: "toolbar",
    })
  }

  profile = Rect(200.0, 200.0, 200.0, 200.0)
  hover.register("kim", Trigger {
    area: Rect(0.0, 200.0, 100.0, 20.0),
    card: profile,
    group: "people",
  })

  hover.register("lou", Trigger {
    area: Rect(0.0, 220.0, 100.0, 20.0),
    card: profile,
    group: "people",
  })

  hover.register("club", Trigger {
    area: Rect(300.0, 300.0, 80.0, 20.0),
    card: Rect(480.0, 260.0, 100.0, 100.0),
    group: "clubs",
    parent: "kim",
  })

  hover.register("badge", Trigger {
    area: Rect(540.0, 270.0, 20.0, 20.0),
    card: Rect(600.0, 270.0, 60.0, 20.0),
    group: "badges",
    parent: "club",
  })

  hover
}

// Points on the hover page. One that's "on" an id is on its trigger.
pub const on_bold = Point(16.0, 16.0)
pub const low_on_bold = Point(25.0, 25.0)
pub const in_bold_card = Point(16.0, 50.0)
pub const on_italic = Point(48.0, 16.0)
pub const on_underline = Point(80.0, 16.0)
pub const on_quote = Point(180.0, 16.0)
pub const left_of_toolbar = Point(-10.0, 16.0)
pub const right_of_toolbar = Point(230.0, 16.0)
pub const above_toolbar = Point(16.0, -50.0)
pub const below_toolbar = Point(16.0, 150.0)
pub const on_kim = Point(50.0, 210.0)
pub const left_on_kim = Point(20.0, 210.0)
pub const halfway_to_kim_card = Point(150.0, 260.0)
pub const in_kim_card = Point(250.0, 250.0)
pub const on_lou = Point(50.0, 230.0)
pub const on_club = Point(340.0, 310.0)
pub const left_on_club = Point(310.0, 310.0)
pub const left_in_club_card = Point(490.0, 350.0)
pub const in_club_card = Point(500.0, 350.0)
pub const on_badge = Point(550.0, 280.0)
pub const in_badge_card = Point(630.0, 280.0)

// A page with each kind of trigger. Two plain buttons make a rail, where the tooltip of the first
// covers the second. Two people are pinnable, and so is the team in Ada's card.
pub fn mixed_page(settings: Settings = Settings {}) -> Hover {
  rows: List<(Text, Kind, Text, Rect, Rect)> = [
    ("r0", :plain, "rail", Rect(0.0, 0.0, 32.0, 32.0), Rect(0.0, 36.0, 120.0, 24.0)),
    ("r1", :plain, "rail", Rect(0.0, 32.0, 32.0, 32.0), Rect(0.0, 68.0, 120.0, 24.0)),
    ("ada", :pinnable, "people", Rect(200.0, 0.0, 80.0, 20.0), Rect(300.0, 0.0, 200.0, 200.0)),
    ("bo", :pinnable, "people", Rect(200.0, 40.0, 80.0, 20.0), Rect(300.0, 0.0, 200.0, 200.0)),
    ("team", :pinnable, "teams", Rect(310.0, 10.0, 60.0, 20.0), Rect(520.0, 0.0, 100.0, 100.0)),
    ("link", :hover, "links", Rect(0.0, 300.0, 80.0, 20.0), Rect(0.0, 330.0, 200.0, 100.0)),
  ]

  var hover = Hover(settings)
  for (id, kind, group, area, card) in rows {
    parent: Text? = if id == "team" { "ada" } else { none }
    hover.register(id, Trigger { area, card, group, parent, kind })
  }

  hover
}

// Points on the mixed page.
pub const on_r0 = Point(16.0, 16.0)
pub const on_r1 = Point(16.0, 48.0)
pub const on_ada = Point(240.0, 10.0)
pub const in_ada_card = Point(400.0, 150.0)
pub const between_ada_and_card = Point(290.0, 10.0)
pub const on_bo = Point(240.0, 50.0)
pub const on_team = Point(340.0, 20.0)
pub const in_team_card = Point(560.0, 50.0)
pub const on_link = Point(40.0, 310.0)

// This is far from every trigger and card of either page.
pub const on_nothing = Point(900.0, 900.0)
