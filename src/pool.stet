// Every layout that a request's searches have found. A search can be lucky or unlucky, so a trial
// isn't judged by its own search, but by the best layout here that its land allows.
import ./search { Proposal }
import ./study { Land }
import ./survey { Survey }

data Entry { found: Proposal, needs: List<u16>, bars: List<u16> }

pub type Pool { signed: Land, entries: List<Entry> }
  // Any land allows the first entry, which has no turbines.
  claim @entries.size > 0 and @entries[0].needs.is_empty() and @entries[0].bars.is_empty()

// Whether each layout counts for just the land that has the parcels it needs in this survey.
pub spec fn Pool.is_for(self, ground: Survey) -> Bool {
  every entry in @entries {
    every land: Land { entry.fits(land) == ground.allows(land, entry.found.sites) }
  }
}

pub fn Pool.new(take signed: Land) -> Pool {
  claim every ground: Survey { result.is_for(ground) }

  Pool {
    signed,
    entries: [Entry { found: Proposal { sites: [], energy: 0 }, needs: [], bars: [] }],
  }
}

pub fn Pool.add(edit self, ground: Survey, take found: Proposal) {
  claim if (old self).is_for(ground) { @is_for(ground) }
  claim @entries.map(entry => entry.found) == (old @entries).map(entry => entry.found) + [old found]

  (needs, bars) = ground.needs_and_bars(found.sites)

  // Each of a comparison's thousands of lands is tested against every entry, and lacks only
  // unsigned parcels. With those first, an entry is ruled out at once, however many signed ones it
  // needs.
  @entries.push(Entry { needs: needs.sorted_by(parcel => @signed[Int(parcel)]), bars, found })
}

fn Entry.fits(self, land: Land) -> Bool {
  @needs.all(parcel => land.get(Int(parcel)) == true)
    and @bars.all(parcel => land.get(Int(parcel)) != true)
}

// Of equal layouts, it returns the one that was found first.
pub fn Pool.best(self, land: Land) -> Proposal { @entries[@find_best(land)].found }

fn Pool.find_best(self, land: Land) -> Size {
  claim result < @entries.size and @entries[result].fits(land)
  claim every entry in @entries {
    if entry.fits(land) { entry.found.energy <= @entries[result].found.energy }
  }

  var best = 0
  for i, entry in @entries {
    if entry.found.energy > @entries[best].found.energy and entry.fits(land) { best = i }
  }

  best
}

// streaming.stet deals with land that adds a long setback.
pub proof fn more_land_is_never_worth_less(pool: Pool, ground: Survey, less: Land, more: Land) {
  require pool.is_for(ground), ground.area.only_loosens(less, more)

  claim pool.best(more).energy >= pool.best(less).energy

  // The extra parcels get credit only if the best layout needs one of them.
  claim if pool.entries[pool.find_best(more)].fits(less) {
    pool.best(more).energy == pool.best(less).energy
  }

  survey.more_land_allows_more(ground, less, more, pool.best(less).sites)
}

// The best layout for some land has all the parcels that it needs. If it beats the best for other
// land, the other doesn't allow it.
pub proof fn credit_is_needed(pool: Pool, ground: Survey, land: Land, other: Land) {
  require pool.is_for(ground)

  claim ground.allows(land, pool.best(land).sites)
  claim if pool.best(land).energy > pool.best(other).energy {
    not ground.allows(other, pool.best(land).sites)
  }
}
