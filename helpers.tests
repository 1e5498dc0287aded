import vectors { vec2 }
import ./nib { Nib, Point }

pub fn points(pairs: [(Int, Int)]) -> List<Point> { pairs.map(((x, y)) => vec2(F64(x), F64(y))) }

pub fn nib_of(pairs: [(Int, Int)]) -> Nib { Nib(points(pairs)) }
