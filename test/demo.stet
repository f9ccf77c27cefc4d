// The study in demo/ has the pair of strips that README.md says it has.
import ./helpers/client { Client, confirm, start_server }

const demo: Str = embed "../demo/valley.txt"

fn main() {
  (_server, port) = start_server()
  var client = Client(port)
  client.give([demo])
  needy = client.ask("COMPARE").filter(line => line.ends_with(" only"))
  confirm("one pair is useless apart", needy.size == 1)
  confirm("that's the two strips", needy[0].starts_with("TOGETHER berg olsen "))
}
