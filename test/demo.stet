// README.md's example gets the replies that it shows.
import ./helpers/client { Client, confirm, start_server }

const readme: Str = embed "../README.md"
const demo: Str = embed "../demo/valley.txt"

fn check_pairs(compared: [Text]) {
  needy = compared.filter(line => line.ends_with(" only"))
  confirm("one pair is useless apart", needy.size == 1)
  confirm("that's the two strips", needy[0].starts_with("TOGETHER berg olsen "))
}

fn main() {
  (_server, port) = start_server()
  var client = Client(port), searches = 0
  client.give([demo])
  for line in readme.lines() {
    request = line.strip_prefix("    ask ") else continue
    reply = client.ask(request)
    if request == "COMPARE" { check_pairs(reply) }
    if reply.size == 1 { continue }

    searches += 1
    shown = reply.filter(each => not each.starts_with("LAYOUT ")).join("\n    ")
    confirm("README.md shows {shown}", readme.contains("\n\n    {shown}\n\n"))
  }

  confirm("it shows two searches", searches == 2)
}
