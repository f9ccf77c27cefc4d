// The kind of turbine that a study places.
import bytes { Bytes }
import ./decimals { Hundredths, Tenths, Thousandths }
import ./refusal { Refusal }

const max_curve_size = 200

pub type Diameter = Int where 1 <= it <= 1_000    // In meters.
pub type Speed = Hundredths where 0 <= it <= 100  // In meters a second, at the hub's height.
pub type Kilowatts = Tenths where 0 <= it <= 100_000
pub type Thrust = Thousandths where 0 <= it <= 1  // The thrust coefficient, Ct.

pub data CurvePoint { speed: Speed, power: Kilowatts, thrust: Thrust }

pub type Turbine { pub readonly diameter: Diameter, pub readonly curve: List<CurvePoint> }

pub Turbine is Bytes

pub fn Turbine.of(diameter: Diameter, curve: [CurvePoint]) -> Turbine {
  if not 2 <= curve.size <= max_curve_size {
    fail Refusal(:bad, "a power curve has 2 to {max_curve_size} points")
  }

  for i in 1..curve.size {
    if curve[i].speed <= curve[i - 1].speed { fail Refusal(:bad, "a curve's speeds have to rise") }
  }

  Turbine { diameter, curve }
}

pub fn Turbine.power_at(self, speed: F64) -> F64 { @interpolate(speed, point => F64(point.power)) }

pub fn Turbine.thrust_at(self, speed: F64) -> F64 {
  @interpolate(speed, point => F64(point.thrust))
}

// Outside the curve's speeds the turbine is stopped, so it makes neither power nor a wake.
fn Turbine.interpolate(self, speed: F64, value: fn(CurvePoint) -> F64) -> F64 {
  if speed < F64(@curve[0].speed) or speed > F64(@curve[@curve.size - 1].speed) { return 0.0 }
  next = max(@curve.partition_point(point => F64(point.speed) < speed), 1)
  (low, high) = (@curve[next - 1], @curve[next])
  share = (speed - F64(low.speed)) / (F64(high.speed) - F64(low.speed))
  value(low) + (value(high) - value(low)) * share
}
