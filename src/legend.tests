import /test/picture { Group }
import ./findings { OpeningArea, Share }
import ./fixtures { origin }
import ./openings { Opening }
import ./pulls { Pull }

fn sample_legend(opening_areas: [OpeningArea] = []) -> Group {
  shares: List<Share> = [
    Share { pull: Pull { bearing: 0, tilt: 90 }, area: 900, sole: 700, barely_sloped: 5 },
    Share { pull: Pull { bearing: 90, tilt: -15 }, area: 80, sole: 0.2, barely_sloped: 6 },
  ]
  key = Legend(Findings { area: 980, min_draft: 3, shares, opening_areas, undercuts: [] })
  picture.read_groups("<g>{key.drawn.xml()}</g>")[0]
}

test "each piece's badge is beside its own pull and areas" {
  key = sample_legend()
  expect key.badges.map(badge => badge.label) == ["A", "B"]
  expect key.labels[..2].map(label => label.place) == key.badges.map(badge => badge.place)
  expect key.labels[0].text == "Pulls straight up: takes 900 mm², and alone frees 700 mm²"
  expect key.labels[1].text == "Pulls to the right, 15° down: takes 80 mm², and alone frees <1 mm²"
}

test "each mark is beside its own meaning" {
  key = sample_legend()
  for (paint, meaning) in [
    ("dividing", "Dividing line"),
    ("barely-sloped", "Barely sloped: under 3° of draft"),
    ("trapped", "Trapped"),
    ("hidden", "Trapped, and out of sight"),
  ] {
    expect key.labels.min_by(label => key.distance_to(paint, label.place))?.text == meaning
  }
}

test "there's a row for pouring openings just if the model has one" {
  key = sample_legend([
    OpeningArea { opening: Opening { line_number: 2, way: :up, center: origin, radius: 9 } },
  ])
  expect key.labels.min_by(label => key.distance_to("open", label.place))?.text == "Pouring opening"
  expect not sample_legend().labels.any(label => label.text == "Pouring opening")
}
