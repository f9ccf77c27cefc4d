// Reads the arguments of commands. Each number's range is checked here, as it comes in.
import ./decimals { Hundredths, Tenths, Thousandths }
import ./geometry { Coordinate, Distance, Point, max_coordinate, max_distance }
import ./outline { Outline }
import ./refusal { Refusal }
import ./study { Amount, Cap, Choice, Name, max_amount, max_turbines }
import ./turbine { CurvePoint, Diameter, Kilowatts, Speed, Thrust, Turbine }
import ./wakes { Decay }
import ./wind { Direction, Frequency, Hours, Sector, Width }

fn whole(word: Str) -> Int { word.to_int() else fail bad("expected a whole number") }

fn decimal<D: Decimal>(word: Str) -> D {
  D.read(word) else fail bad("expected a number whose decimal places are at most {D.places}")
}

fn bad(detail: Str) -> Refusal { Refusal(:bad, detail) }

pub fn parse_name(word: Str) -> Name {
  Name.of(word) else fail bad("a name is 1 to 40 letters, digits, _ or -, and can't begin with -")
}

pub fn parse_choice(word: Str) -> Choice {
  if word.strip_prefix("+") is some(name) {
    return Choice { name: parse_name(name), is_included: true }
  }

  name = word.strip_prefix("-") else fail bad("write +parcel or -parcel")
  Choice { name: parse_name(name), is_included: false }
}

pub fn parse_amount(word: Str) -> Amount {
  Amount.of(whole(word)) else fail bad("a price or a budget is 0 to {max_amount}")
}

pub fn parse_cap(word: Str) -> Cap {
  Cap.of(whole(word)) else fail bad("a cap is 0 to {max_turbines} turbines")
}

pub fn parse_decay(word: Str) -> Decay {
  Decay.of(decimal<Thousandths>(word)) else fail bad("the decay is 0.01 to 0.2")
}

// ## The map

pub fn parse_distance(word: Str) -> Distance {
  Distance.of(whole(word)) else fail bad("a distance is 1 to {max_distance} meters")
}

fn parse_coordinate(word: Str) -> Coordinate {
  Coordinate.of(whole(word)) else fail bad("a coordinate is within {max_coordinate} meters of 0")
}

pub fn parse_point(word: Str) -> Point {
  [x, y] = word.split(',').list() else fail bad("write a point as x,y")
  Point { x: parse_coordinate(x), y: parse_coordinate(y) }
}

pub fn parse_outline(words: [Str]) -> Outline {
  var rings: List<List<Point>> = [[]]
  for word in words {
    if word == "/" { rings.push([]) } else { rings[rings.size - 1].push(parse_point(word)) }
  }

  Outline.of(rings)
}

// ## The turbine and the wind

pub fn parse_turbine(diameter: Str, curve: [Str]) -> Turbine {
  meters = Diameter.of(whole(diameter)) else fail bad("a rotor is 1 to 1000 meters across")
  Turbine.of(meters, curve.map(word => parse_curve_point(word)))
}

fn parse_curve_point(word: Str) -> CurvePoint {
  [speed, power, thrust] = word.split(':').list() else fail bad("write speed:kilowatts:thrust")
  CurvePoint {
    speed: parse_speed(speed),
    power: Kilowatts.of(decimal<Tenths>(power)) else fail bad("power is 0 to 100000 kilowatts"),
    thrust: Thrust.of(decimal<Thousandths>(thrust)) else fail bad("thrust is 0 to 1"),
  }
}

fn parse_speed(word: Str) -> Speed {
  Speed.of(decimal<Hundredths>(word)) else fail bad("a speed is 0 to 100 meters a second")
}

pub fn parse_sector(direction: Str, width: Str, frequencies: [Str]) -> Sector {
  Sector {
    direction: Direction.of(decimal<Tenths>(direction)) else fail bad("a direction is 0 to 359.9"),
    width: Width.of(decimal<Tenths>(width)) else fail bad("a width is 0 to 360 degrees"),
    frequencies: frequencies.map(word => parse_frequency(word)),
  }
}

fn parse_frequency(word: Str) -> Frequency {
  [speed, hours] = word.split(':').list() else fail bad("write speed:hours")
  Frequency {
    speed: parse_speed(speed),
    hours: Hours.of(decimal<Hundredths>(hours)) else fail bad("a year has 0 to 8784 hours"),
  }
}
