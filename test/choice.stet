// On a few drawn studies of 16 parcels, CHOOSE does about as well as PLACE on the best set that
// qualifies. slow/choice.stet measures that on many more, with more candidates.
import ./helpers/client { confirm, start_server }
import ./helpers/measure/choice

fn main() {
  (_server, port) = start_server()
  for seed in 0..4 {
    short = choice.shortfall(port, choice.draw(4, 5 + seed, seed))
    confirm("study {seed} is within half a turbine, as it's short by {short}", short <= 0.5)
  }
}
