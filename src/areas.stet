// Rectangles of squares.
import ./stitches { Point }

// The squares from `left` and `top` up to, but not including, `right` and `bottom`.
pub data Area { left: Int, top: Int, right: Int, bottom: Int }

pub fn Area.has(self, square: Point) -> Bool {
  @left <= square.x < @right and @top <= square.y < @bottom
}
