// Measures the rate that README.md gives for lands that end a turbine short, and expects at most
// one in a hundred. Its argument is the parcels along each side of a study, from 3 to 6. The
// largest takes about twenty minutes.
//
//     stet build && stet build slow/room.stet -o tmp/room
//     cd "$(mktemp -d)" && PROGRAM="$OLDPWD/tmp/main" PORT=9001 "$OLDPWD/tmp/room" 6
import ../test/helpers/client { Client, confirm, start_server }
import ../test/helpers/measure/room

fn main() {
  across = Env.args().first()?.to_int() else panic("give the parcels along each side")
  studies = match across {
    3 => 200
    4 => 60
    5 => 30
    6 => 20
    else => panic("a study has 3 to 6 parcels along each side")
  }

  (_server, port) = start_server()
  var manager = Client(port)
  tally = room.measure(edit manager, across, studies)
  confirm("at most 1% of lands are short", 100 * tally.short <= tally.lands)
}
