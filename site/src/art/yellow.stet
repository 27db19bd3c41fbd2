// The only yellow on the page. package.stet lets only the drawings of the lures use it.
import ./paper { Paper }
import ./pen { Pen }

// Paints the tempting part of a thing, which is left white unless it can lure someone now.
pub fn gild(pen: Pen, path: Str, can_lure: Bool) {
  claim (Paper.gild called) == can_lure

  if not can_lure { return pen.shape(path, :white) }
  Paper.gild(path)
  pen.line(path)
}
