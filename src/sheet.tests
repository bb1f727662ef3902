import random
import vectors { vec2, vec3 }
import /test/picture { Badge, Group }
import /test/trial
import /test/words
import ./description
import ./fixtures { right, up }
import ./geometry { Bounds, Vec2, Vec3 }
import ./study { Settings }

fn study_of(text: Str, settings: Settings) -> Study {
  study.examine(description.parse(text), settings) else panic("it has a surface")
}

fn sheet_for(title: Str, text: Str) -> Text {
  render(title, study_of(text, Settings { max_pieces: 4, min_draft: 2, detail: 5 }))
}

// The legend has one of each mark, and each view may add another.
test "a sealed bubble is stippled and numbered in all six views" {
  page = sheet_for("bubble", "sphere 0,0,0,20\ncut sphere 0,0,5,10")
  expect page.count("class='hidden'") == 7 and page.count("class='trapped'") == 1
  expect page.count(">1</text>") == 6
}

test "a ball has two pieces, and nothing marked as trapped" {
  page = sheet_for("<salt & pepper>", "sphere 0,0,0,20")
  expect page.count("class='hidden'") == 1 and page.count("class='trapped'") == 1
  expect page.count(">B</text>") == 7 and not page.contains(">C</text>")
  expect page.contains("&lt;salt &amp; pepper&gt;")
  expect not page.contains("open")
}

test "the report lists all seven bubbles, and each view numbers six" {
  set_time_limit(120s)
  centers = ["0,0,0", "16,0,0", "-16,0,0", "0,16,0", "0,-16,0", "0,0,16", "0,0,-16"]
  bubbles = "sphere 0,0,0,20\n" + centers.map(at => "cut sphere {at},2\n").join("")
  studied = study_of(bubbles, Settings { max_pieces: 2, min_draft: 2, detail: 20 })
  rows = report.full_text(studied).lines().last_items(8).map(row => "{row.cut(' ').0}")
  expect rows == ["Undercut", "1", "2", "3", "4", "5", "6", "7"]
  for view in picture.read_groups(render("bubbles", studied))[..6] {
    expect view.badges.map(badge => badge.label).sorted().join("") == "123456AB"
  }
}

// The bore makes this bead part at its equator. That leaves a pit at the upper front right, which a
// third piece can free, and a smaller bubble, which none can.
const bead = """
  sphere 0,0,0,20
  cut tube 0,0,-20,4 0,0,20,4
  cut sphere 12.25,-12.25,10,6
  cut sphere -10,4,-6,3
  """
const pit = vec3(12.25, -12.25, 10.0)
const pit_floor = pit * 0.7
const bubble = vec3(-10.0, 4.0, -6.0)

// A view of the bead as it's drawn. `scale` is the length of a millimeter on the page.
data Panel { drawn: Group, toward: Vec3, center: Vec2, scale: F64 }

// It's measured from the bead's round outline, and not by the program's camera.
fn Panel.new(drawn: Group) -> Panel {
  viewpoint = Viewpoint.all.first_where(viewpoint => viewpoint.caption == drawn.labels[0].text)
    else panic("a view has a caption")
  outline = Bounds.around(drawn.points("clay").map(point => Vec3.of(point, 0.0)))
  toward = viewpoint.pull().direction()
  Panel { drawn, toward, center: outline.center().xy(), scale: outline.longest_side() / 40 }
}

// The viewer stands upright, or has x to her right if she looks straight up or down.
fn Panel.flatten(self, offset: Vec3) -> Vec2 {
  across = if @toward.z.abs() > 0.999 { right } else { up.cross(@toward).normalize_or_zero() }
  vec2(offset.dot(across), offset.dot(across.cross(@toward)))
}

fn Panel.place(self, point: Vec3) -> Vec2 { @center + @flatten(point) * @scale }

fn Panel.is_within(self, millimeters: F64, place: Vec2, point: Vec3) -> Bool {
  (place - @place(point)).length() < millimeters * @scale
}

data Sheet { panels: List<Panel>, key: Group, report: Text }

fn bead_sheet(max_pieces: Size) -> Sheet {
  studied = study_of(bead, Settings { max_pieces, min_draft: 15, detail: 16 })
  groups = picture.read_groups(render("bead", studied))
  Sheet { panels: groups[..6].map(Panel.new), key: groups[6], report: report.full_text(studied) }
}

// The words that the legend has beside a badge.
fn Sheet.pull_of(self, badge: Badge) -> Text {
  label =
    @key.labels.first_where(label => label.place == badge.place) else panic("a badge has a label")
  label.text.trim_prefix("Pulls ").cut(':').0
}

fn Sheet.color_of(self, pull: Str) -> Text {
  @key.badges.first_where(badge => @pull_of(badge) == pull)?.color else panic("no such pull")
}

test "colors, hatching and the dividing line lie where they do on the bead" {
  set_time_limit(120s)
  sheet = bead_sheet(3)
  (upper, lower) = (sheet.color_of("straight up"), sheet.color_of("straight down"))
  var rng = random.new(0)
  for panel in sheet.panels {
    for _ in 0..1000 {
      point = trial.random_direction(edit rng) * 20.0
      is_cut_away = point.xy().length() < 6 or (point - pit).length() < 8
      if is_cut_away or point.dot(panel.toward) < 10 { continue }
      (place, height) = (panel.place(point), point.z.abs())
      if height > 1 {
        expect panel.drawn.color_at(place) == if point.z > 0 { upper } else { lower }
      }

      // The draft reaches 15 degrees at a height of 5.2.
      if not height.is_near(5.2, 1) { expect panel.drawn.is_hatched_at(place) == (height < 5.2) }
      to_line = panel.drawn.distance_to("dividing", place) / panel.scale
      if height < 1 { expect to_line < height + 0.5 }
      if height > 2 { expect to_line > 0.5 }
    }
  }

  facing_pit = sheet.panels[0]
  expect facing_pit.drawn.color_at(facing_pit.place(pit_floor)) == sheet.key.badges[2].color
}

test "red, dots and numbers lie on the bead's undercuts, and nowhere else" {
  set_time_limit(120s)
  sheet = bead_sheet(2)
  for panel in sheet.panels {
    expect panel.drawn.points("trapped").all(place => panel.is_within(6.5, place, pit))
    expect panel.drawn.points("hidden").all(place => {
      panel.is_within(6.5, place, pit) or panel.is_within(3.5, place, bubble)
    })

    expect panel.drawn.distance_to("hidden", panel.place(bubble)) < 2 * panel.scale
    if panel.toward.dot(pit) < 0 {
      expect panel.drawn.distance_to("hidden", panel.place(pit_floor)) < 2 * panel.scale
    }

    for (number, center, radius) in [("1", pit, 6.5), ("2", bubble, 3.5)] {
      badge = panel.drawn.badges.first_where(badge => badge.label == number)
        else panic("each undercut is numbered")
      expect panel.drawn.lines("edge").any(line => {
        line is [target, end] and end == badge.place and panel.is_within(radius, target, center)
      })
    }
  }

  facing_pit = sheet.panels[0]
  expect facing_pit.drawn.color_at(facing_pit.place(pit_floor)) == "trapped"
}

test "the report, the legend and each compass agree on every piece's letter, color and pull" {
  set_time_limit(120s)
  sheet = bead_sheet(3)
  expect sheet.key.badges.map(badge => badge.label) == ["A", "B", "C"]
  for entry in sheet.key.badges {
    pull = sheet.pull_of(entry)
    expect sheet.report.contains("\n{entry.label}      {pull}  ")
    for panel in sheet.panels {
      [badge] = panel.drawn.badges.filter(badge => badge.label == entry.label)
        else panic("a compass has each letter once")
      expect badge.color == entry.color
      needle = panel.flatten(words.direction(pull)) * 30.0
      expect panel.drawn.lines("edge").any(line => {
        line is [hub, tip] and tip == badge.place and (tip - hub - needle).length() < 0.1
      })
    }
  }
}

test "each view fills its own frame, and stays in it" {
  set_time_limit(120s)
  for at, panel in bead_sheet(2).panels {
    middle = vec2(F64(210 + at % 3 * 420), F64(300 + at / 3 * 420))
    expect (panel.center - middle).length() < 5 and 300 < 40 * panel.scale < 344
  }
}

test "each caption says where its view is from" {
  for viewpoint in Viewpoint.all {
    toward = viewpoint.pull().direction()
    caption = viewpoint.caption.replace("top", "above").replace("bottom", "below")
    for axis, (low, high) in [("left", "right"), ("front", "back"), ("below", "above")] {
      expect caption.contains(low) == (toward.component(axis) < -0.01)
      expect caption.contains(high) == (toward.component(axis) > 0.01)
    }
  }
}

test "open surface is drawn where it lies, unhatched and with a line around it" {
  set_time_limit(120s)

  // The ball is sliced off level to leave a mouth that has a radius of 12.
  jar = "sphere 0,0,0,20\ncut turn 20,16 20,30\npour up 12,16"
  studied = study_of(jar, Settings { max_pieces: 2, min_draft: 90, detail: 16 })
  groups = picture.read_groups(render("jar", studied))
  top = Panel(groups[Int(Viewpoint.top)])
  for step in 0..24 {
    outward = Vec3.of(vec2(F64(step).cos(), F64(step).sin()), 0.0)
    for radius in [0.0, 6.0, 11.0, 13.0, 18.0] {
      place = top.place(outward * radius)
      expect (top.drawn.color_at(place) == "open") == (radius < 12)
      expect top.drawn.is_hatched_at(place) == (radius > 12)
    }

    expect top.drawn.distance_to("open-rim", top.place(outward * 12.0)) < 0.5 * top.scale
  }

  for at, viewpoint in Viewpoint.all {
    expect groups[at].lines("open").is_empty() == (viewpoint.tilt < 0)
    expect groups[at].lines("open-rim").all(line => line.first() == line.last())
  }
}

test "open surface has a pattern of its own, on a dark ground" {
  page = sheet_for("tumbler", "turn 28,0 40,110\npour up 40,110")
  expect page.contains(".open \{ fill: url(#ripples) }")
  ground =
    page.cut_text("<pattern id='ripples'").1?.cut_text("fill='").1 else panic("it has a fill")
  expect not is_red(ground)
    and ground[1..7].bytes.chunks(2).all(hex => (hex.parse_digits(16) else 255) < 80)
}

fn is_red(color: Str) -> Bool {
  rgb = color[1..7].parse_digits(16) else panic("a color is written #rrggbb")
  (rgb >> 16) > 2 * max((rgb >> 8) & 255, rgb & 255)
}

test "eight pieces have their own letters and colors, and only what's trapped is red" {
  drawn: Html = "<g>{List.filled_by(8, piece => marks.piece_badge(vec2(0.0, 0.0), piece))}</g>"
  badges = picture.read_groups(drawn.xml())[0].badges
  expect badges.map(badge => badge.label).join("") == "ABCDEFGH"
  expect Set.of(badges.map(badge => badge.color)).size == 8
  expect not badges.any(badge => is_red(badge.color))
  for rule in [".trapped \{ fill: ", ".hidden \{ stroke: "] {
    expect style.xml().cut_text(rule).1 is some(color) and is_red(color)
  }
}
