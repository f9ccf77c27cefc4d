import ./layout { Layout }
import ./region { Region, RegionInputs }
import ./samples { rectangle, study_of }
import ./study { Study }

type Plot = signed | unpriced | free | cheap | dear
type Plots = [Plot; 6]  // Two rows of three, each 300 m wide and 150 m deep.
type Budget = Int where 0 <= it <= 12
type HomeDistance = Int where 1 <= it <= 400
type SmallCap = Int where 0 <= it <= 4

table price_line(plot: Plot) -> Str {
  :signed or :unpriced => ""
  :free                => "0"
  :cheap               => "2"
  :dear                => "5"
}

test "every lead qualifies, and its sketch keeps the rules" (
  plots: Plots,
  budget: Budget,
  cap: SmallCap,
  seed: u8,
) {
  check_leads(study_of(["CAP {cap}"] + parcels_for(plots)), budget, seed)
}

test "with any setbacks, every lead qualifies, and its sketch keeps the rules" (
  plots: Plots,
  setbacks: [HomeDistance; 6],
  budget: Budget,
  seed: u8,
) {
  leases = List.filled_by(6, i => "SETBACK p{i} {setbacks[i]}")
  homes = "CLEARANCES 200 50 200\nHOMES 0,0 300,300 880,20"
  check_leads(study_of(parcels_for(plots) + leases + [homes]), budget, seed)
}

fn parcels_for(plots: Plots) -> List<Text> {
  List.filled_by(6, i => {
    (west, south) = (300 * (i % 3), 150 * (i / 3))
    status = if plots[i] is :signed { "signed" } else { "unsigned" }
    "{rectangle("p{i}", status, west, south, west + 300, south + 150)}\nPRICE p{i} {price_line(plots[i])}"
  })
}

fn check_leads(given: Study, budget: Budget, seed: u8) {
  ground = Survey(Region(RegionInputs.of(given)), given.pitch)
  wanted = Shortlist.of(given, budget, [])
  findings = Outing { wanted, start: [], seed, tolerance: 500_000_000.0, thrift: 1.0 }.run(ground)
  expect wanted.qualifies(land_needed(ground, wanted, findings.current))
  for lead in findings.leads {
    expect wanted.qualifies(lead.land)
    turbines = lead.found.sites.map(site => ground.sites[site].point)
    expect Layout.approve(ground.area, lead.land, turbines).energy() == lead.found.energy
  }
}

test "a scout finds the room that setbacks open far from their parcels" {
  yards = List.filled_by(3, i => {
    "{rectangle("y{i}", "unsigned", 2000, 100 * i, 2050, 100 * i + 50)}\nPRICE y{i} 1\nSETBACK y{i} 300"
  })

  given = study_of(
    yards + [
      rectangle("farm", "signed", 0, 0, 200, 1100),
      "CLEARANCES 3000 100 300\nHOMES 2000,0 2000,100 2000,200",
    ]
  )
  ground = Survey(Region(RegionInputs.of(given)), given.pitch)
  wanted = Shortlist.of(given, 3, [])
  findings = Outing { wanted, start: [], seed: 0, tolerance: 1.0, thrift: 0.0 }.run(ground)
  expect findings.leads[0].land == [true, true, true, true]
  expect findings.leads[0].found.sites.size == 4
}
