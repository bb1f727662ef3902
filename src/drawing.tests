import ./fixtures { goblet }
import ./mold
import ./pulls { Pull }
import ./samples
import ./views { Camera }

fn goblet_from_below(max_pieces: Size, min_draft: F64) -> Text {
  model = goblet()
  planned = mold.plan(model, samples.spread(model, 10), max_pieces)
  camera = Camera.fitted(planned, Pull { bearing: 70, tilt: -40 }, 4)
  draw(View(planned, camera, 60, min_draft), planned.pieces.size, 100).into_text()
}

test "a view has a color for each piece, and only the marks that apply" {
  released = goblet_from_below(3, 2)
  for piece, color in piece_colors { expect released.contains(color) == (piece < 3) }
  expect released.contains("dividing") and released.contains("barely-sloped")
  expect not released.contains("trapped")

  locked = goblet_from_below(1, 2)
  expect locked.contains("trapped") and not locked.contains("dividing")
}
