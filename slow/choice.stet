// Measures the figures that README.md gives for CHOOSE, and expects the limits in NOTES.md. It
// takes about ten minutes on four cores.
//
//     stet build && stet build slow/choice.stet -o tmp/choice
//     cd "$(mktemp -d)" && PROGRAM="$OLDPWD/tmp/main" PORT=9001 "$OLDPWD/tmp/choice"
import net
import ../test/helpers/client { Client, confirm, confirm_prompt, figure, start_server }
import ../test/helpers/measure/choice { Priced }

// Each study has 8 to 12 candidates among its 16 parcels.
fn measure_shortfalls(port: net.Port, cap: Int, studies: Int) {
  shortfalls = List.filled_by(studies, seed => {
    study = choice.draw(4, 8 + seed % 5, seed)
    choice.shortfall(port, Priced { ..study, commands: study.commands + ["CAP {cap}"] })
  })

  missed = shortfalls.count(short => short > 0.5)
  worst = shortfalls.max() else panic("there are studies")
  Console.print(
    "cap {cap}: {missed} of {studies} are over half a turbine short, {worst.to_fixed(2)} at worst"
  )
  confirm("at most one study in twenty is", 20 * missed <= studies)
}

// The 24 signed parcels hold 30 turbines or a few more.
fn time_forty_candidates(port: net.Port, cap: Int) {
  var server = Client(port)
  for seed in 0..5 {
    study = choice.draw(8, 40, seed)
    server.open("forty", study.commands + ["CAP {cap}"])
    began = Clock.monotonic()
    chosen = server.ask_for_ok("CHOOSE {study.budget}")
    took = Clock.monotonic() - began
    confirm_prompt("forty candidates are done", began, 1m)

    (before, after) = (figure(server.ask_for_ok("PLACE"), "turbines="), figure(chosen, "turbines="))
    Console.print(
      "cap {cap}: from {before} turbines to {after} in {took.float_seconds().to_fixed(1)} s"
    )
    _ = server.ask("DELETE forty")
  }
}

fn main() {
  (_server, port) = start_server()
  for cap in [100, 45, 30] { time_forty_candidates(port, cap) }
  measure_shortfalls(port, 100, 100)
  measure_shortfalls(port, 12, 20)
}
