// On a small farm, whatever the wind, a parcel gets credit for each useful turbine that it has room
// for, and for about as much energy as signing it would gain. slow/winds.stet measures that on
// more.
import ./helpers/client { confirm, start_server }
import ./helpers/measure/winds { Shape, Wind }

fn main() {
  (_server, port) = start_server()
  tallies = Wind.all.flat_map(wind => {
    [winds.measure(port, Shape.quarters, wind, 5), winds.measure(port, Shape.rectangles, wind, 15)]
  })

  confirm("no parcel is short", tallies.all(tally => tally.short == 0))
  low = tallies.sum(tally => tally.low)
  confirm("at most 1% are low", 100 * low <= tallies.sum(tally => tally.parcels))
}
