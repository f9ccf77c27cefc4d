import ./samples { rectangle, region_of }

type Step = add(u8) | remove(u8) | move(u8)
type Steps = List<Step> where it.size <= 30

test "the running energy is exactly what a fresh estimate gives" (steps: Steps) {
  area = region_of([rectangle("a", "signed", -300, -200, 900, 500), "WIND 40 20 7:900 11:300"])
  ground = Survey(area, 100)
  var built = Farm(ground, [0, 5, 10, 60])
  for step in steps {
    match step {
      :add(choice) => {
        site = Int(choice) % ground.sites.size
        if built.crowding(ground, site) is not :clear { continue }
        promised = built.energy + built.gain_from(ground, none, site)
        built.add(ground, site)
        expect built.energy == promised
      }
      :remove(choice) => if built.size() > 0 {
        slot = Size(Int(choice) % built.size())
        promised = built.energy + built.gain_from(ground, slot, none)
        built.remove(ground, slot)
        expect built.energy == promised
      }
      :move(choice) => {
        site = Size(Int(choice) % ground.sites.size)
        :one(slot) = built.crowding(ground, site) else continue
        promised = built.energy + built.gain_from(ground, slot, site)
        built.remove(ground, slot)
        built.add(ground, site)
        expect built.energy == promised
      }
    }

    energies = area.wakes.energies(built.sites().map(site => ground.sites[site].point))
    expect built.energy == energies.sum()
    expect built.weakest() == energies.find_min_by(energy => energy)
  }
}

test "a site is crowded by the turbines that are within the clearance" {
  ground = Survey(region_of([rectangle("a", "signed", 0, 0, 1000, 200)]), 100)
  built = Farm(ground, [0, 4])
  expect [0, 1, 2, 3, 6, 7].map(site => built.crowding(ground, site))
    == [:one(0), :one(0), :several, :one(1), :one(1), :clear]
}
