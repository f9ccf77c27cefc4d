import ./samples { rectangle, region_of }

test "a layout counts for all land that has the parcels within its clearance" {
  // Site 0 needs a, site 1 is on the border and needs both, and site 2 needs b.
  parcels = [rectangle("a", "signed", 0, 0, 200, 200), rectangle("b", "signed", 200, 0, 400, 200)]
  ground = Survey(region_of(parcels), 100)
  var layouts = Pool.new([true, false])
  layouts.add(ground, Proposal { sites: [0], energy: 5 })
  layouts.add(ground, Proposal { sites: [1], energy: 9 })
  layouts.add(ground, Proposal { sites: [0], energy: 4 })

  expect layouts.best([false, false]).sites.is_empty()
  expect layouts.best([false, true]).sites.is_empty()
  expect layouts.best([true, false]).energy == 5
  expect layouts.best([true, true]).energy == 9
}
