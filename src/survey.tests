import ./layout { Layout }
import ./samples { points, rectangle, region_of }

fn open_points(made: Survey, land: Land) -> List<Point> {
  made.sites.filter(site => site.is_open(land)).map(site => site.point)
}

test "two strips that are each too narrow have sites along their border" {
  strips = [rectangle("a", "unsigned", -150, 0, 0, 300), rectangle("b", "unsigned", 0, 0, 150, 300)]
  made = Survey(region_of(strips), 100)
  expect open_points(made, [true, false]).is_empty() and open_points(made, [false, true]).is_empty()
  expect open_points(made, [true, true]) == points([(0, 100), (0, 200)])
}

fn patchwork() -> List<Text> {
  [
    "PARCEL a signed -400,-400 400,-400 400,400",
    "PARCEL b signed -300,-300 200,200 -300,450",
    "PARCEL c signed 400,-300 900,-350 800,400 400,300 / 600,0 650,0 600,50",
    "HOMES 0,-600",
  ]
}

fn approved_points(area: Region, land: Land) -> List<Point> {
  var approved = List<Point>()
  for y in -500..=500 by 100 {
    for x in -500..=1000 by 100 {
      _ = Layout.approve(area, land, [Point { x, y }]) catch _ { continue }
      approved.push(Point { x, y })
    }
  }

  approved
}

type Setback = Int where 1 <= it <= 250

test "a site is open exactly if a turbine there is approved" (chosen: [Bool; 3], setback: Setback) {
  area = region_of(patchwork() + ["CLEARANCES 400 {setback} 300"])
  land: Land = copy chosen[..]
  expect open_points(Survey(area, 100), land) == approved_points(area, land)
}

// The homes are on a, on the border of a and c, in c's hole, on b, and on no parcel.
const scattered_homes = "HOMES 300,-350 400,250 610,10 -250,400 0,-600"

type HomeDistance = Int where 1 <= it <= 800  // The home clearance is 400.

test "with setbacks too, a site is open exactly if a turbine there is approved" (
  chosen: [Bool; 3],
  distances: [HomeDistance?; 3],
) {
  setbacks =
    List.filled_by(3, i => "SETBACK {"abc"[i..i + 1]} {distances[i].map(d => "{d}") else ""}")
  area = region_of(patchwork() + setbacks + ["CLEARANCES 400 30 300", scattered_homes])
  land: Land = copy chosen[..]
  expect open_points(Survey(area, 100), land) == approved_points(area, land)
}

test "a grid that's too fine is refused" {
  expect Survey(region_of(patchwork()), 1) fails Refusal { reason: :full, .. }
  expect Survey(region_of([]), 100) fails Refusal { reason: :unready, .. }
}

test "a parcel may reach the edge of the map" {
  far = geometry.max_coordinate
  made = Survey(region_of([rectangle("a", "signed", -far, -far, 500 - far, 500 - far)]), 300)
  expect open_points(made, [true]) == points([
    (-9_999_900, -9_999_900),
    (-9_999_600, -9_999_900),
    (-9_999_900, -9_999_600),
    (-9_999_600, -9_999_600),
  ])
}
