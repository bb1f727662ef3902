// Lays out the page that the potter gets.
import markup
import parallel
import ./drawing
import ./findings { Findings }
import ./legend { Legend }
import ./marks
import ./mold { Mold }
import ./pulls { Bearing, Pull, Tilt }
import ./report
import ./samples { Detail }
import ./views { Camera, View }

table Viewpoint | caption: Str              | bearing: Bearing | tilt: Tilt {
  front_right   | "front right, from above" | 40               | 25
  back_left     | "back left, from above"   | 220              | 25
  top           | "top"                     | 0                | 90
  front_left    | "front left, from below"  | 310              | -25
  back_right    | "back right, from below"  | 130              | -25
  bottom        | "bottom"                  | 0                | -90
}

const style: Html = embed "style.svg"
const width = 1260
const header_height = 90
const view_size = 420
const view_radius = 172.0

// Beyond 900 pixels, the lines look no smoother.
fn view_pixels(detail: Detail) -> Int { min(60 + 6 * detail, 900) }

pub fn render(title: Str, planned: Mold, found: Findings, detail: Detail) -> Text {
  panels = parallel.map(Viewpoint.all, viewpoint => panel(planned, found, detail, viewpoint))
  key = Legend(found)
  key_top = header_height + 2 * view_size + 40
  height = key_top + key.height
  page: Html = """
    <svg xmlns='http://www.w3.org/2000/svg' viewBox='0 0 {width} {height}'>
    {style}
    <pattern id='hatch' width='4' height='4' patternUnits='userSpaceOnUse' patternTransform='rotate(45)'>
    <rect width='4' height='4' fill='#fff' opacity='0.35'/><rect width='1.2' height='4' fill='#33291f' opacity='0.6'/>
    </pattern>
    <rect class='paper' width='100%' height='100%'/>
    <text class='title' x='30' y='48'>{title}</text>
    <text class='verdict' x='30' y='78'>{report.verdict(found)}</text>
    {panels}
    <g transform='translate(0,{key_top})'>{key.drawn}</g>
    </svg>

    """
  page.xml()
}

fn panel(planned: Mold, found: Findings, detail: Detail, viewpoint: Viewpoint) -> Html {
  from = Pull { bearing: viewpoint.bearing, tilt: viewpoint.tilt }
  camera = Camera.fitted(planned, from, samples.spacing(planned.solid, detail))
  view = View(planned, camera, view_pixels(detail), found.min_draft)
  x = Int(viewpoint) % 3 * view_size + view_size / 2
  y = Int(viewpoint) / 3 * view_size + view_size / 2 + header_height
  """
    <g transform='translate({x},{y})'>
    {drawing.draw(view, planned.pieces.size, view_radius)}
    {marks.hidden_samples(planned, camera, view_radius)}
    {marks.undercut_labels(found.undercuts, camera, view_radius)}
    <g transform='translate(-160,172)'>{marks.compass(planned.pieces, camera)}</g>
    <text class='caption' y='200'>{viewpoint.caption}</text>
    </g>

    """
}
