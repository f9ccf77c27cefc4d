// Measures the rates that README.md gives for a prevailing wind, and expects at most one parcel in
// a hundred to be low, in each wind and on each shape. It takes about ten minutes on four cores.
//
//     stet build && stet build slow/winds.stet -o tmp/winds
//     cd "$(mktemp -d)" && PROGRAM="$OLDPWD/tmp/main" PORT=9001 "$OLDPWD/tmp/winds"
import ../test/helpers/client { confirm, start_server }
import ../test/helpers/measure/winds { Shape, Wind }

fn main() {
  (_server, port) = start_server()
  tallies = Wind.all.flat_map(wind => {
    [
      winds.measure(port, Shape.quarters, wind, 75),
      winds.measure(port, Shape.rectangles, wind, 250),
    ]
  })

  confirm("at most 1% are low", tallies.all(tally => 100 * tally.low <= tally.parcels))
}
