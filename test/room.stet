// On a small farm, PLACE and COMPARE use all the room: on the signed land, with any one parcel and
// with any pair. So no pair gets the credit for a turbine that needs only one of its parcels.
import ./helpers/client { Client, confirm, start_server }
import ./helpers/measure/room

fn main() {
  (_server, port) = start_server()
  var manager = Client(port)
  tallies = [room.measure(edit manager, 3, 25), room.measure(edit manager, 4, 5)]
  confirm("no land is short", tallies.all(tally => tally.short == 0))
  confirm("the rival search does as well", tallies.all(tally => tally.ahead == 0))
}
