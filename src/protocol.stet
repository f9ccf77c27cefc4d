// Parses a line into a request, and writes a study back as commands.
// README.md describes the commands.
import ./arguments {
  parse_amount, parse_cap, parse_choice, parse_decay, parse_distance, parse_name, parse_outline,
  parse_point, parse_sector, parse_turbine,
}
import ./geometry { Point }
import ./refusal { Refusal }
import ./study { Amount, Change, Choice, Clearances, Name, Parcel, Study }

pub type Request =
  | studies
  | open(Name)
  | delete(Name)
  | show
  | change(Change)
  | estimate(choices: List<Choice>, turbines: List<Point>)
  | place(List<Choice>)
  | compare(List<Name>)
  | choose(budget: Amount, choices: List<Choice>)
  | stop

table usage(command: Str) -> Str? {
  "STUDIES"    => "STUDIES"
  "OPEN"       => "OPEN study"
  "DELETE"     => "DELETE study"
  "SHOW"       => "SHOW"
  "PARCEL"     => "PARCEL name signed|unsigned x,y x,y x,y ..."
  "REMOVE"     => "REMOVE parcel"
  "SIGN"       => "SIGN parcel"
  "UNSIGN"     => "UNSIGN parcel"
  "PRICE"      => "PRICE parcel [amount]"
  "SETBACK"    => "SETBACK parcel [meters]"
  "HOMES"      => "HOMES x,y ..."
  "CLEARANCES" => "CLEARANCES home unleased turbine"
  "TURBINE"    => "TURBINE diameter speed:kilowatts:thrust ..."
  "WIND"       => "WIND direction width speed:hours ..."
  "CAP"        => "CAP turbines"
  "GRID"       => "GRID meters"
  "DECAY"      => "DECAY constant"
  "CHOOSE"     => "CHOOSE budget [+parcel] [-parcel] ..."
  "STOP"       => "STOP"
  else         => none
}

pub fn parse(line: [u8]) -> Request {
  words = (line.utf8() else fail not_a_command()).words().list()
  match words[..] {
    ["STUDIES"] => :studies
    ["OPEN", name] => :open(parse_name(name))
    ["DELETE", name] => :delete(parse_name(name))
    ["SHOW"] => :show
    ["PARCEL", name, "signed" | "unsigned", ..] => :change(:add_parcel(Parcel {
      name: parse_name(name),
      outline: parse_outline(words[3..]),
      is_signed: words[2] == "signed",
    }))
    ["REMOVE", name] => :change(:remove_parcel(parse_name(name)))
    ["SIGN", name] => :change(:set_signed(parse_name(name), true))
    ["UNSIGN", name] => :change(:set_signed(parse_name(name), false))
    ["PRICE", name] => :change(:set_price(parse_name(name), none))
    ["PRICE", name, amount] => :change(:set_price(parse_name(name), parse_amount(amount)))
    ["SETBACK", name] => :change(:set_setback(parse_name(name), none))
    ["SETBACK", name, meters] => :change(:set_setback(parse_name(name), parse_distance(meters)))
    ["HOMES", ..] => :change(:set_homes(words[1..].map(word => parse_point(word))))
    ["CLEARANCES", home, unleased, spacing] => :change(:set_clearances(Clearances {
      home: parse_distance(home),
      unleased: parse_distance(unleased),
      turbine: parse_distance(spacing),
    }))
    ["TURBINE", diameter, ..] => :change(:set_turbine(parse_turbine(diameter, words[2..])))
    ["WIND", direction, width, ..] =>
      :change(:set_sector(parse_sector(direction, width, words[3..])))
    ["CAP", cap] => :change(:set_cap(parse_cap(cap)))
    ["GRID", pitch] => :change(:set_pitch(parse_distance(pitch)))
    ["DECAY", decay] => :change(:set_decay(parse_decay(decay)))
    ["ESTIMATE", ..] => :estimate(
      words[1..].filter(word => not word.has(',')).map(word => parse_choice(word)),
      words[1..].filter(word => word.has(',')).map(word => parse_point(word)),
    )
    ["PLACE", ..] => :place(words[1..].map(word => parse_choice(word)))
    ["COMPARE", ..] => :compare(words[1..].map(word => parse_name(word)))
    ["CHOOSE", budget, ..] =>
      :choose(parse_amount(budget), words[2..].map(word => parse_choice(word)))
    ["STOP"] => :stop
    [command, ..] if usage(command) is some(form) => fail Refusal(:bad, "write {form}")
    else => fail not_a_command()
  }
}

// Whether the line is an OPEN, even one that can't be parsed.
pub fn asks_to_open(line: [u8]) -> Bool { line.utf8()?.words().first() == "OPEN" }

fn not_a_command() -> Refusal { Refusal(:unknown, "that is not a command") }

// ## Writing

// Returns the commands that would turn a new study into this one.
pub fn commands_for(shown: Study) -> List<Text> {
  var lines = List<Text>()
  for parcel in shown.parcels {
    status = if parcel.is_signed { "signed" } else { "unsigned" }
    lines.push("PARCEL {parcel.name} {status} {parcel.outline}")
  }

  for parcel in shown.parcels {
    if parcel.price is some(price) { lines.push("PRICE {parcel.name} {price}") }
  }

  for parcel in shown.parcels {
    if parcel.setback is some(setback) { lines.push("SETBACK {parcel.name} {setback}") }
  }

  if not shown.homes.is_empty() {
    lines.push("HOMES " + shown.homes.map(home => "{home}").join(" "))
  }

  if shown.clearances is some(clear) {
    lines.push("CLEARANCES {clear.home} {clear.unleased} {clear.turbine}")
  }

  if shown.turbine is some(model) {
    curve =
      model.curve.map(point => "{plain(point.speed)}:{plain(point.power)}:{plain(point.thrust)}")
    lines.push("TURBINE {model.diameter} {curve.join(" ")}")
  }

  for sector in shown.rose.sectors {
    hours = sector.frequencies.map(each => "{plain(each.speed)}:{plain(each.hours)}")
    lines.push("WIND {plain(sector.direction)} {plain(sector.width)} {hours.join(" ")}")
  }

  if shown.cap is some(cap) { lines.push("CAP {cap}") }
  lines + ["GRID {shown.pitch}", "DECAY {plain(shown.decay)}"]
}

fn plain<D: Decimal>(number: D) -> Text { number.text().without_trailing_zeros() }
