// The work that all of a study's trials share: where a turbine could stand, which parcels it would
// need there, and the shade that it would cast on every other site.
import ./geometry { Bounds, Distance, Point }
import ./homes { Buffer, is_outside, keeps_out_of }
import ./outline { is_ground_far }
import ./refusal { Refusal }
import ./region { Region }
import ./study { Land }
import ./wakes { Wakes, usual_shade }

part proofs/survey

const max_grid_points = 250_000
const max_sites = 40_000
const max_shadows = 6_000_000

// Pair losses are in units of which a lone turbine makes this many.
pub const turbine_worth = 1_024

// A grid point where a turbine may stand, in any trial that includes the parcels that it needs.
// Those are the ones within its clearance, and those whose setbacks let it be so near their homes.
// The trial must also lack those in `bars`, whose setbacks keep it farther off. The difference of
// two sites' cells identifies the step from one to the other.
pub data Site { point: Point, cell: Int, needs: List<u16>, bars: List<u16> }

pub data Shadow { breeze: u32, shade: u32 }

// Shade depends only on the step between two sites, and most breezes cast none. So each step has a
// short run of `shadows`, and `starts` says where that begins. Each step also has a pair loss.
pub type Survey {
  pub readonly area: Region,
  pub readonly sites: List<Site>,
  starts: List<u32>,
  shadows: List<Shadow>,
  pair_losses: List<i16>,
}
  claim every site in @sites { is_surveyed(site, @area) }

// Grid points are at multiples of the pitch, so they don't move when a parcel is added.
data Grid { pitch: Distance, first_column: Int, first_row: Int, columns: Int, rows: Int }

fn Grid.over(area: Region, pitch: Distance) -> Grid {
  corners = area.tracts.flat_map(tract => tract.outline.corners())
  if corners.is_empty() { fail Refusal(:unready, "the study has no PARCEL") }
  bounds = Bounds.around(corners)
  (first_column, first_row) = (bounds.west.floor_div(pitch), bounds.south.floor_div(pitch))
  columns = bounds.east.floor_div(pitch) - first_column + 1
  rows = bounds.north.floor_div(pitch) - first_row + 1
  if columns * rows > max_grid_points { fail too_fine("{max_grid_points} points") }
  Grid { pitch, first_column, first_row, columns, rows }
}

fn too_fine(limit: Str) -> Refusal {
  Refusal(:full, "the grid would have over {limit}, so use a coarser GRID")
}

pub fn Survey.new(take area: Region, pitch: Distance) -> Survey {
  grid = Grid.over(area, pitch)
  sites = find_sites(area, grid)
  var starts: List<u32> = [0], shadows = List<Shadow>()
  for north in 1 - grid.rows..grid.rows {
    for east in 1 - grid.columns..grid.columns {
      add_shadows(edit shadows, area, east * pitch, north * pitch)
      if shadows.size > max_shadows { fail too_fine("{max_shadows} wakes") }
      starts.push(u32(shadows.size))
    }
  }

  pair_losses = find_pair_losses(area.wakes, starts, shadows)
  Survey { area, sites, starts, shadows, pair_losses }
}

// The opposite of each step is as far from the other end of the list. Wakes take less together than
// they would apart, so each is weighed on top of the shade that's usual in a farm.
fn find_pair_losses(wind: Wakes, starts: [u32], shadows: [Shadow]) -> List<i16> {
  one_way = List.filled_by(starts.size - 1, step => {
    shadows[Int(starts[step])..Int(starts[step + 1])].sum(shadow => {
      wind.energy_in_shade(shadow.breeze, usual_shade)
        - wind.energy_in_shade(shadow.breeze, usual_shade + shadow.shade)
    })
  })

  // An odd power curve can make far more in a wake than alone, but this is only for proposing.
  alone = F64(wind.energy_alone())
  List.filled_by(one_way.size, step => {
    share = F64(one_way[step] + one_way[one_way.size - 1 - step]) / alone
    i16((share * F64(turbine_worth)).round().to_int_clamped(-2 * turbine_worth, 2 * turbine_worth))
  })
}

fn find_sites(area: Region, grid: Grid) -> List<Site> {
  claim if succeeds {
    every site in result { is_surveyed(site, area) }
  }

  var sites = List<Site>()
  for row in 0..grid.rows {
    for column in 0..grid.columns {
      // The first row and column can be off the map, where there are no parcels.
      x = geometry.Coordinate.of((grid.first_column + column) * grid.pitch) else continue
      y = geometry.Coordinate.of((grid.first_row + row) * grid.pitch) else continue
      site = site_at(area, Point { x, y }, row * (2 * grid.columns - 1) + column) else continue
      if sites.size >= max_sites { fail too_fine("{max_sites} sites") }
      sites.push(site)
    }
  }

  sites
}

// Returns none if a turbine couldn't stand there on any land.
fn site_at(area: Region, point: Point, cell: Int) -> Site? {
  claim if result is some(site) { is_surveyed(site, area) }

  clearance = area.clearances.unleased
  if not area.tracts.any(tract => tract.outline.covers(point)) { return none }

  var needs = List<u16>(), bars = List<u16>()
  for done, buffer in area.buffers {
    // So far, the lists have just the parcels that the buffers call for.
    invariant every parcel in needs { is_needed_by(area.buffers, point, parcel) }
    invariant every parcel in bars { is_barred_by(area.buffers, point, parcel) }
    invariant every earlier in area.buffers[..done] {
      is_outside(earlier, point) or is_listed(earlier, needs, bars)
    }

    if buffer.is_clear_of(point) { continue }
    match buffer.condition {
      :always => return none
      :included(parcel) => bars.push(u16(parcel))
      :left_out(parcel) => needs.push(u16(parcel))
    }
  }

  for i, tract in area.tracts {
    invariant every parcel in needs {
      is_needed_by(area.buffers, point, parcel) or is_too_near(area, point, parcel)
    }

    invariant every buffer in area.buffers {
      is_outside(buffer, point) or is_listed(buffer, needs, bars)
    }

    invariant every earlier in 0..i {
      if is_too_near(area, point, earlier) {
        any parcel in needs { parcel == earlier }
      }
    }

    if tract.outline.is_clear_of(point, clearance) { continue }
    if not tract.frontier.all(border => border.is_clear_of(point, clearance)) { return none }
    _ = needs.push_unique(u16(i))
  }

  if bars.any(parcel => needs.has(parcel)) { return none }
  Site { point, cell, needs, bars }
}

fn add_shadows(edit shadows: List<Shadow>, area: Region, east: Int, north: Int) {
  spacing = area.clearances.turbine
  if east * east + north * north < spacing * spacing { return }  // No two turbines are this near.
  for breeze in 0..area.wakes.breeze_count() {
    shade = area.wakes.shade_at(breeze, east, north)
    if shade > 0 { shadows.push(Shadow { breeze: u32(breeze), shade }) }
  }
}

pub fn Survey.approximate_bytes(self) -> Int {
  tables = 4 * @starts.size + 2 * @pair_losses.size + 8 * @shadows.size
  tables
    + @sites.sum(site => 88 + 2 * (site.needs.size + site.bars.size))
    + @area.approximate_bytes()
}

// What a turbine in one cell casts on a turbine in another, in order of breeze.
pub fn Survey.shadows_between(self, source_cell: Int, target_cell: Int) -> [Shadow] {
  step = (@starts.size - 1) / 2 + target_cell - source_cell
  @shadows[Int(@starts[step])..Int(@starts[step + 1])]
}

// Roughly what turbines in two cells of a farm take from each other.
pub fn Survey.pair_loss(self, a_cell: Int, b_cell: Int) -> i16 {
  @pair_losses[@pair_losses.size / 2 + b_cell - a_cell]
}

pub fn Site.is_open(self, land: Land) -> Bool {
  @needs.all(parcel => land[Int(parcel)]) and not @is_barred(land)
}

pub fn Site.is_barred(self, land: Land) -> Bool { @bars.any(parcel => land[Int(parcel)]) }

// The parcels that turbines on these sites need between them, and those that would bar any of them.
pub fn Survey.needs_and_bars(self, chosen: [Size]) -> (List<u16>, List<u16>) {
  claim every land: Land { meets(land, result.0, result.1) == @allows(land, chosen) }

  var needs = Set<u16>(), bars = Set<u16>()
  for done, site in chosen {
    invariant every earlier in chosen[..done] { earlier < @sites.size }
    invariant every parcel: u16 {
      needs.has(parcel) == any earlier in chosen[..done] { @sites[earlier].needs.has(parcel) }
    }

    invariant every parcel: u16 {
      bars.has(parcel) == any earlier in chosen[..done] { @sites[earlier].bars.has(parcel) }
    }

    needs.extend(@sites[site].needs)
    bars.extend(@sites[site].bars)
  }

  (all_needs, all_bars) = (needs.keys(), bars.keys())
  prove every land: Land { meets(land, all_needs, all_bars) == @allows(land, chosen) } by {
    needs_add_up(self, chosen, all_needs, all_bars, land)
  }

  (all_needs, all_bars)
}

// Whether two sites are too near for both to have a turbine. A site crowds itself.
pub fn Survey.crowds(self, a: Size, b: Size) -> Bool {
  not @sites[a].point.is_clear_of(@sites[b].point, @area.clearances.turbine)
}

// ## What the claims mean by needing a parcel

pub spec fn meets(land: [Bool], needs: [u16], bars: [u16]) -> Bool {
  (every parcel in needs { land.get(Int(parcel)) == true })
    and every parcel in bars { land.get(Int(parcel)) != true }
}

// Whether the land has every parcel that turbines on these sites need, and none that bars them.
pub spec fn Survey.allows(self, land: [Bool], chosen: [Size]) -> Bool {
  opaque

  every site in chosen {
    site < @sites.size and allows_point(@area, land, @sites[site].point)
  }
}

// The land has each parcel with any ground within the clearance, and leaves no home too near.
spec fn allows_point(area: Region, land: [Bool], point: Point) -> Bool {
  opaque

  area.is_clear_of_homes(land, point) and every i, tract in area.tracts {
    land.get(i) == true or is_ground_far(tract.outline.edges, point, area.clearances.unleased)
  }
}

// More land allows all that less does, unless it adds a parcel that has a long setback.
pub proof fn more_land_allows_more(ground: Survey, less: Land, more: Land, chosen: [Size]) {
  require ground.area.only_loosens(less, more), ground.allows(less, chosen)

  claim ground.allows(more, chosen)
}
