// Parses a line into a request. README.md describes the commands.
import ./refusal { Refusal }
import ./study { Name }

pub type Request = studies | open(Name) | delete(Name)

table usage(command: Str) -> Str? {
  "STUDIES" => "STUDIES"
  "OPEN"    => "OPEN study"
  "DELETE"  => "DELETE study"
  else      => none
}

pub fn parse(line: [u8]) -> Request {
  words = (line.utf8() else fail not_a_command()).words().list()
  match words[..] {
    ["STUDIES"] => :studies
    ["OPEN", name] => :open(parse_name(name))
    ["DELETE", name] => :delete(parse_name(name))
    [command, ..] if usage(command) is some(form) => fail Refusal(:bad, "write {form}")
    else => fail not_a_command()
  }
}

fn not_a_command() -> Refusal { Refusal(:unknown, "that is not a command") }

fn parse_name(word: Str) -> Name {
  Name.of(word)
    else fail Refusal(:bad, "a name is 1 to 40 letters, digits, _ or -, and can't begin with -")
}
