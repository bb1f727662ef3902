// Lays out the page that the potter gets.
import markup
import parallel
import ./drawing
import ./legend { Legend }
import ./marks
import ./report
import ./study { Study, Viewpoint }

const style: Html = embed "style.svg"
const opening_style: Html = embed "opening.svg"
const width = 1260
const header_height = 90
const view_size = 420
const view_radius = 172.0

pub fn render(title: Str, studied: Study) -> Text {
  panels = parallel.map(Viewpoint.all, viewpoint => panel(studied, viewpoint))
  key = Legend(studied.findings)
  key_top = header_height + 2 * view_size + 40
  height = key_top + key.height
  styles: Html = if studied.findings.opening_areas.is_empty() {
    style
  } else {
    "{style}{opening_style}"
  }

  page: Html = """
    <svg xmlns='http://www.w3.org/2000/svg' viewBox='0 0 {width} {height}'>
    {styles}
    <pattern id='hatch' width='4' height='4' patternUnits='userSpaceOnUse' patternTransform='rotate(45)'>
    <rect width='4' height='4' fill='#fff' opacity='0.35'/><rect width='1.2' height='4' fill='#33291f' opacity='0.6'/>
    </pattern>
    <rect class='paper' width='100%' height='100%'/>
    <text class='title' x='30' y='48'>{title}</text>
    <text class='verdict' x='30' y='78'>{report.headline(studied)}</text>
    {panels}
    <g transform='translate(0,{key_top})'>{key.drawn}</g>
    </svg>

    """
  page.xml()
}

fn panel(studied: Study, viewpoint: Viewpoint) -> Html {
  view = studied.views[Int(viewpoint)]
  x = Int(viewpoint) % 3 * view_size + view_size / 2
  y = Int(viewpoint) / 3 * view_size + view_size / 2 + header_height
  """
    <g transform='translate({x},{y})'>
    {drawing.draw(view, studied.mold.pieces.size, view_radius)}
    {marks.hidden_samples(studied.mold, view.camera, view_radius)}
    {marks.undercut_labels(studied.findings.undercuts, view.camera, view_radius)}
    <g transform='translate(-160,172)'>{marks.compass(studied.mold.pieces, view.camera)}</g>
    <text class='caption' y='200'>{viewpoint.caption}</text>
    </g>

    """
}
