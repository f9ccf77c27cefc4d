// Parses a line into a request, and writes a study back as commands.
// README.md describes the commands.
import ./geometry { Coordinate, Point }
import ./outline { Outline }
import ./refusal { Refusal }
import ./study { Change, Name, Parcel, Study }

pub type Request = studies | open(Name) | delete(Name) | show | change(Change)

table usage(command: Str) -> Str? {
  "STUDIES" => "STUDIES"
  "OPEN"    => "OPEN study"
  "DELETE"  => "DELETE study"
  "SHOW"    => "SHOW"
  "PARCEL"  => "PARCEL name signed|unsigned x,y x,y x,y ..."
  "REMOVE"  => "REMOVE parcel"
  "SIGN"    => "SIGN parcel"
  "UNSIGN"  => "UNSIGN parcel"
  else      => none
}

pub fn parse(line: [u8]) -> Request {
  words = (line.utf8() else fail not_a_command()).words().list()
  match words[..] {
    ["STUDIES"] => :studies
    ["OPEN", name] => :open(parse_name(name))
    ["DELETE", name] => :delete(parse_name(name))
    ["SHOW"] => :show
    ["PARCEL", name, "signed" | "unsigned", ..] => :change(:add_parcel(Parcel {
      name: parse_name(name),
      outline: parse_outline(words[3..]),
      is_signed: words[2] == "signed",
    }))
    ["REMOVE", name] => :change(:remove_parcel(parse_name(name)))
    ["SIGN", name] => :change(:set_signed(parse_name(name), true))
    ["UNSIGN", name] => :change(:set_signed(parse_name(name), false))
    [command, ..] if usage(command) is some(form) => fail Refusal(:bad, "write {form}")
    else => fail not_a_command()
  }
}

fn not_a_command() -> Refusal { Refusal(:unknown, "that is not a command") }

fn parse_name(word: Str) -> Name {
  Name.of(word)
    else fail Refusal(:bad, "a name is 1 to 40 letters, digits, _ or -, and can't begin with -")
}

fn read_point(word: Str) -> Point? {
  (x, y) = word.cut(',')
  Point { x: try Coordinate.of(try x.to_int()), y: try Coordinate.of(try (try y).to_int()) }
}

fn parse_point(word: Str) -> Point {
  read_point(word)
    else fail Refusal(:bad, "a point is x,y in whole meters, within {geometry.max_coordinate} of 0")
}

fn parse_outline(words: [Str]) -> Outline {
  var rings: List<List<Point>> = [[]]
  for word in words {
    if word == "/" { rings.push([]) } else { rings[rings.size - 1].push(parse_point(word)) }
  }

  Outline.of(rings)
}

// ## Writing

// Returns the commands that would turn a new study into this one.
pub fn commands_for(shown: Study) -> List<Text> {
  var lines = List<Text>()
  for parcel in shown.parcels {
    status = if parcel.is_signed { "signed" } else { "unsigned" }
    lines.push("PARCEL {parcel.name} {status} {parcel.outline}")
  }

  lines
}
