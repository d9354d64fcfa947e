// Times, distances and angles. Each is rounded to hundredths before it's compared with anything, so
// the number in a report is the very number that decided the matter.

pub type Ms = Decimal(2)
pub type Px = Decimal(2)
pub type Degrees = Decimal(2)

// Any one of those, without its unit.
pub type Amount = Decimal(2)

// The range keeps the square of a distance within an Int.
pub type Coordinate = Px where -1_000_000 <= it <= 1_000_000

// A place on the glass. As on a screen, y grows downward.
pub data Point { x: Coordinate, y: Coordinate }

pub table Direction | x: Int | y: Int {
  left              | -1     | 0
  right             | 1      | 0
  up                | 0      | -1
  down              | 0      | 1
}

pub fn ms(time: Ms) -> Text { "{time.text().without_trailing_zeros()}ms" }
pub fn px(length: Px) -> Text { "{length.text().without_trailing_zeros()}px" }
pub fn deg(angle: Degrees) -> Text { "{angle.text().without_trailing_zeros()}deg" }

spec fn square(n: Int) -> Int { n * n }

pub fn distance(from: Point, to: Point) -> Px {
  // The result is the straight-line distance, to the nearest hundredth of a pixel.
  spec squared = square(to.x.units - from.x.units) + square(to.y.units - from.y.units)
  claim result >= 0 and 4 * squared < square(2 * result.units + 1)
  claim result == 0 or square(2 * result.units - 1) < 4 * squared

  dx = to.x.units - from.x.units
  dy = to.y.units - from.y.units
  sum = dx * dx + dy * dy
  root = sum.isqrt()
  Px.units(if sum > root * root + root { root + 1 } else { root })
}

// Returns the angle between this direction and the way from one point to another, from 0 to 180.
pub fn Direction.angle_to(self, from: Point, to: Point) -> Degrees {
  dx = to.x.units - from.x.units
  dy = to.y.units - from.y.units
  along = dx * @x + dy * @y
  across = (dx * @y - dy * @x).abs()
  Degrees.from_float(F64(across).atan2(F64(along)).to_degrees(), :half_up)
    else panic("an angle is finite")
}
