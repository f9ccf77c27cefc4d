import ./layout { Layout }
import ./samples { rectangle, region_of }

fn every_site(ground: Survey) -> List<Size> { List.filled_by(ground.sites.size, i => Size(i)) }

// Sites 0 to 6 are 100 m apart on one strip, and 7 to 13 on another. Each has room for three.
fn strips(cap: Int) -> Survey {
  parcels = [rectangle("a", "signed", 0, 0, 800, 200), rectangle("b", "signed", 0, 900, 800, 1100)]
  Survey(region_of(parcels + ["CAP {cap}"]), 100)
}

test "turbines step aside together for another, but only near the focus and under the cap" {
  sites = every_site(strips(10))
  expect fill(strips(10), sites, sites, [1, 5, 8, 12]).sorted() == [0, 3, 6, 7, 10, 13]
  expect fill(strips(10), sites, [13], [1, 5, 8, 12]).sorted() == [1, 5, 7, 10, 13]
  expect fill(strips(5), sites, sites, [1, 5, 8, 12]).sorted() == [0, 3, 6, 8, 12]
  expect fill(strips(10), sites[1..], [1], [1, 5]) == [1, 5]
}

test "a turbine that isn't in the way stays where it is" {
  expect add_extras(strips(10), [1, 5, 8, 12], [0, 3, 6, 7, 10]).sorted() == [0, 3, 6, 8, 12]
}

type Choices = List<u8> where it.size <= 12
type SmallCap = Int where 0 <= it <= 12

test "from any layout it fills the land or the cap, legally" (choices: Choices, cap: SmallCap) {
  // Sites cover a square of 600 m, where nine turbines fit.
  ground = Survey(region_of([rectangle("a", "signed", 0, 0, 800, 800), "CAP {cap}"]), 100)
  sites = every_site(ground)
  var start = List<Size>()
  for choice in choices {
    site = sites[Int(choice) % sites.size]
    if start.size < cap and not start.any(other => ground.crowds(other, site)) { start.push(site) }
  }

  turbines = fill(ground, sites, sites, start).map(site => ground.sites[site].point)
  expect Layout.approve(ground.area, [true], turbines).turbines.size == min(cap, 9)
}

test "land that's larger than a patch is packed around the turbines outside it" {
  // It's one row of 2,200 sites, with room for a turbine on every tenth.
  parcel = rectangle("a", "signed", 0, 0, 220_100, 200)
  ground = Survey(region_of([parcel, "CLEARANCES 400 100 1000", "CAP 500"]), 100)
  sites = every_site(ground)
  start = sites.filter(site => site % 11 == 0)
  turbines = fill(ground, sites, sites, start).map(site => ground.sites[site].point)
  expect sites.size > max_patch
  expect Layout.approve(ground.area, [true], turbines).turbines.size == 220
}

test "a very fine grid is done in a few patches" {
  // All 9,801 sites crowd one another.
  parcel = rectangle("a", "signed", 0, 0, 100, 100)
  ground = Survey(region_of([parcel, "CLEARANCES 400 1 300"]), 1)
  expect fill(ground, every_site(ground), every_site(ground), [0]) == [0]
}
