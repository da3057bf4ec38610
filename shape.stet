// What a user draws on a chart, in pixels.

pub data Point { x: F64, y: F64 }

// A box is given by two opposite corners, and a range by its ends, in either order. Both include
// their borders. A lasso is closed by a straight line, and follows the even-odd rule.
pub type Shape = box(Point, Point) | x_range(F64, F64) | y_range(F64, F64) | lasso(List<Point>)
