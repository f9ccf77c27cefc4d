// Every layout that a request's searches have found. A search can be lucky or unlucky, so a trial
// isn't judged by its own search, but by the best layout here that its land allows.
import ./search { Proposal }
import ./study { Land }
import ./survey { Survey }

data Entry { found: Proposal, needs: List<u16> }

pub type Pool { entries: List<Entry> }
  // Any land allows the first entry, which has no turbines.
  claim @entries.size > 0 and @entries[0].needs.is_empty()

pub fn Pool.new() -> Pool {
  Pool { entries: [Entry { found: Proposal { sites: [], energy: 0 }, needs: [] }] }
}

pub fn Pool.add(edit self, ground: Survey, take found: Proposal) {
  var needs = Set<u16>()
  for site in found.sites { needs.extend(ground.sites[site].needs) }
  @entries.push(Entry { found, needs: needs.keys() })
}

fn Entry.fits(self, land: Land) -> Bool { @needs.all(parcel => land.get(Int(parcel)) == true) }

// Of equal layouts, it returns the one that was found first.
pub fn Pool.best(self, land: Land) -> Proposal { @entries[@find_best(land)].found }

fn Pool.find_best(self, land: Land) -> Size {
  claim result < @entries.size and @entries[result].fits(land)
  claim every entry in @entries {
    if entry.fits(land) { entry.found.energy <= @entries[result].found.energy }
  }

  var best = 0
  for i, entry in @entries {
    if entry.found.energy > @entries[best].found.energy and entry.fits(land) { best = i }
  }

  best
}

pub proof fn more_land_is_never_worth_less(pool: Pool, less: Land, more: Land) {
  require less.size == more.size,
    every i in 0..less.size {
      if less[i] { more[i] }
    }

  claim pool.best(more).energy >= pool.best(less).energy

  // The extra parcels get credit only if the best layout needs one of them.
  claim if pool.entries[pool.find_best(more)].fits(less) {
    pool.best(more).energy == pool.best(less).energy
  }
}
