// The only yellow on the page. package.stet lets only the drawings of the lures use it.
import browser
import ./pen { Pen }

// Paints the tempting part of a thing, which is left white unless it can lure someone now.
pub fn gild(pen: Pen, path: Str, can_lure: Bool) {
  if not can_lure { return pen.shape(path, :white) }
  pen.context.fill_style = "rgb(255 208 0)"
  pen.context.fill(Path2D(path))
  pen.line(path)
}
