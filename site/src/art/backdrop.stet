// Everything that stands still. It has thousands of lines, so it isn't drawn every frame.
import ../rules/monument { Monument }
import ../rules/point { Point }
import ./camera { Camera }
import ./hotel { draw_hotel }
import ./paper { Paper }
import ./pen { Pen }
import ./statue { draw_statue }
import ./town { draw_crowd, draw_town }

pub fn draw_backdrop(pen: Pen, monument: Monument, camera: Camera) {
  claim never uses Paper.gild

  top_right = camera.to_square(Point(camera.width, 0.0))
  bottom = camera.to_square(Point(0.0, camera.height)).y
  draw_town(pen, top_right.x, bottom, top_right.y)
  draw_hotel(pen, monument.routes())
  draw_statue(pen, monument)
  draw_crowd(pen)
}
