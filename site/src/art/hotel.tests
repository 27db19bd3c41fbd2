import ../rules/figure { all_figures }
import ../rules/monument { Monument }
import ../rules/samples { left_alone }
import ./paper { Paper }
import ./tracing { Tracing, traced }

with Paper = Tracing()

test "everyone who's waiting stands on the pavement, the stair or the balcony" {
  monument = each(Monument.all)
  marks = traced(pen => draw_hotel(pen, monument.routes()))
  boards = marks.filter(mark => mark.fills_with(:leather))
  for ticks in 0..120 by 6 {
    for figure in all_figures(left_alone(monument, ticks))[3..] {
      feet = figure.pose.feet
      expect feet.y < 10.0 or boards.any(board => board.covers(feet, margin: 10.0))
    }
  }
}
