// Curves, which map a temperature to a fan's duty.

pub type Degrees = Decimal(3)

// Nothing is colder than absolute zero.
pub type Celsius = Degrees where it >= -273.15

// A percentage of a fan's full speed.
pub type Duty = Int where 0 <= it <= 100

pub const full_speed: Duty = 100

pub type Point = (Celsius, Duty)

// Straight lines between some points, and level beyond the first and the last.
pub type Curve { pub readonly points: List<Point> }
  claim @points.size > 0 and is_rising(@points)

// The Int is the position of a point that isn't hotter than the one before it.
pub type CurveError = no_points | out_of_order(Int)

pub CurveError is Shown {
  fn text(self) -> Text {
    match self {
      :no_points => "a curve needs at least one point"
      :out_of_order(at) => "the curve's point at index {at} isn't hotter than the one before it"
    }
  }
}

spec fn is_rising(points: [Point]) -> Bool {
  every i in 0..points.size {
    every j in 0..i { points[j].0 < points[i].0 }
  }
}

// The points go from the coldest to the hottest. They aren't sorted here, since one that's out of
// place is probably a mistyped temperature.
pub fn Curve.new(points: [Point]) -> Curve fails CurveError {
  claim succeeds == (points.size > 0 and is_rising(points))
  claim if succeeds { result.points == points }

  if points.is_empty() { fail :no_points }
  for at in 1..points.size {
    if points[at].0 <= points[at - 1].0 { fail :out_of_order(at) }
  }

  Curve { points: copy points }
}

pub fn Curve.duty_at(self, temperature: Celsius) -> Duty {
  spec last = @points[@points.size - 1]

  claim if temperature <= @points[0].0 { result == @points[0].1 }
  claim if temperature > last.0 { result == last.1 }
  claim every at in 1..@points.size {
    if @points[at - 1].0 < temperature <= @points[at].0 {
      result == interpolate(@points[at - 1], @points[at], temperature)
    }
  }

  match @points.find_where(point => temperature <= point.0) {
    none => @points[@points.size - 1].1
    some(0) => @points[0].1
    some(at) => interpolate(@points[at - 1], @points[at], temperature)
  }
}

// Rounds up, so that a fan never runs slower than its curve says.
fn interpolate(colder: Point, hotter: Point, temperature: Celsius) -> Duty {
  require colder.0 < temperature <= hotter.0

  spec width = hotter.0.units - colder.0.units
  spec rise = (hotter.1 - colder.1) * (temperature.units - colder.0.units)

  claim (result - 1 - colder.1) * width < rise <= (result - colder.1) * width
  claim min(colder.1, hotter.1) <= result <= max(colder.1, hotter.1)

  below = i128(temperature.units) - i128(colder.0.units)
  above = i128(hotter.0.units) - i128(temperature.units)
  weighted = i128(colder.1) * above + i128(hotter.1) * below
  Int((weighted + below + above - 1) / (below + above))
}
