// Makes room in a layout for more turbines. Annealing moves one turbine at a time, so it seldom
// finds room that opens only when several of them step aside together. Sites are a survey's
// indexes.
import bitset { BitSet }
import ./packing
import ./survey { Survey }

// The most sites that are packed at once. That's 36 parcels of 805 m square, on a grid of 100 m.
const max_patch = 2_048

// A wide beam seldom misses a turbine on a whole stretch of land. A larger stretch takes many
// patches, which can't see past their edges anyway, so those get a narrow one.
const wide_beam = 1_000
const narrow_beam = 40

// Returns the turbines with as many more as it can fit, up to the cap, whatever their energy. It
// uses the `usable` sites, which are in order, and looks only at those that are linked to `focus`.
pub fn fill(
  ground: Survey,
  usable: [Size],
  focus: [Size],
  take turbines: List<Size>,
) -> List<Size> {
  if turbines.size == ground.area.cap { return turbines }
  for patch in patches(ground, usable, focus) {
    if turbines.size == ground.area.cap { break }
    outside = turbines.filter(site => not patch.has(site))
    free = patch.list().filter(site => not outside.any(other => ground.crowds(other, site)))
    points = free.map(site => ground.sites[site].point)
    width = if patch.count() < max_patch { wide_beam } else { narrow_beam }
    packed = packing.pack(points, ground.area.clearances.turbine, width)
    if outside.size + packed.size > turbines.size {
      turbines = add_extras(ground, turbines, packed.map(i => free[i]))
    }
  }

  turbines
}

// Covers the focus with patches of the usable sites. One that's under `max_patch` is a whole
// stretch of land.
pub fn patches(ground: Survey, usable: [Size], focus: [Size]) -> List<BitSet> {
  var found = List<BitSet>(), covered = BitSet(), firsts = List<Size>()
  for first in focus {
    // On a very fine grid a patch is smaller than a clearance, and there would be thousands.
    if covered.has(first) or firsts.any(other => ground.crowds(other, first)) { continue }
    firsts.push(first)
    patch = patch_from(ground, usable, first)
    covered.add_all(patch)
    found.push(patch)
  }

  found
}

// The nearest sites that are linked to the first by a chain in which each crowds the next. Turbines
// on the others can't be in their way.
fn patch_from(ground: Survey, usable: [Size], first: Size) -> BitSet {
  spacing = ground.area.clearances.turbine
  var found: List<Size> = [first], patch = BitSet.of([first]), done = 0
  while done < found.size {
    from = found[done]
    done += 1

    // Sites are in rows, from south to north.
    y = ground.sites[from].point.y
    south = usable.partition_point(site => ground.sites[site].point.y <= y - spacing)
    north = usable.partition_point(site => ground.sites[site].point.y < y + spacing)
    for site in usable[south..north] {
      if found.size == max_patch { return patch }
      if ground.crowds(from, site) and patch.add(site) { found.push(site) }
    }
  }

  patch
}

// Adds the turbines that a packed layout has over these. Packing ignores wakes, so this moves only
// those that are in the way. Each packed site is matched with a turbine that crowds it. One that
// can't be is extra, and is clear once the turbines that it asked have moved to their own matches.
fn add_extras(ground: Survey, turbines: [Size], packed: [Size]) -> List<Size> {
  var matches = Map<Size, Size>(), moving = BitSet(), extra = List<Size>()
  for site in packed {
    if turbines.size + extra.size == ground.area.cap { break }
    var asked = BitSet()
    if find_match(ground, turbines, site, edit matches, edit asked) { continue }
    extra.push(site)
    moving.add_all(asked)
  }

  turbines.filter(site => not moving.has(site))
    + moving.list().map(site => matches.get(site) else panic("a turbine that refused has a match"))
    + extra
}

// Kuhn's algorithm: a turbine that has a match can take this site if another takes that one.
// allow(may-not-terminate): each call asks a turbine that wasn't asked before, of at most 500.
fn find_match(
  ground: Survey,
  turbines: [Size],
  site: Size,
  edit matches: Map<Size, Size>,
  edit asked: BitSet,
) -> Bool {
  for turbine in turbines {
    if not ground.crowds(turbine, site) or not asked.add(turbine) { continue }
    held = matches.get(turbine)
    if held is some(other) and not find_match(ground, turbines, other, edit matches, edit asked) {
      continue
    }

    matches[turbine] = site
    return true
  }

  false
}
