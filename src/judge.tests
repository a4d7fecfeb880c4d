import ./depot { block, round }
import ./fixtures { after, pose, yard }
import ./geometry { point }

// Rolls until the first crash, and returns that and the rig.
fn first_crash(take rig: Rig, depot: Depot, gear: rig.Gear, wheel: rig.Notch) -> (Crash, Rig) {
  loop {
    if crash(rig, depot) is some(found) { return (found, rig) }
    rig = rig.rolled(gear, wheel)
  }
}

test "a jackknife is called as the two bodies meet, and marks their hitch" {
  depot = yard(1)
  (found, rig) = first_crash(depot.start(), depot, :backward, each(-8, -3, 3, 8))
  expect found == :jackknife(1) and found.spot(rig, depot) == rig.hitch(1)
  expect rig.body(1).distance(rig.body(0).nearest_to(:rectangle(rig.body(1)))).abs() < 0.06
}

test "the last hitch can jackknife while the first is fine" {
  depot = yard(3)
  var rig = after(Rig.straight(3, pose(60.0, 25.0)), :forward, 4, 20)
  while crash(rig, depot) is none {
    rig = rig.rolled(:backward, rig.hitch_degrees(1).to_int_clamped(-8, 8))
  }

  expect crash(rig, depot) == :jackknife(3) and rig.hitch_degrees(1).abs() < 5.0
}

test "a corner that meets a shed is marked" {
  depot = yard(3, [block(:shed, 0.0, 10.0, 20.05, 40.0)])
  (found, rig) = first_crash(Rig.straight(3, pose(30.0, 25.0, -5.0)), depot, :backward, 0)
  expect found == :scrape(Contact { part: :body(3), obstacle: 0 })
  expect found.spot(rig, depot) == rig.body(3).corner(:rear_right)
}

test "a shed's corner is marked where it meets the bumper" {
  depot = yard(3, [block(:shed, 0.0, 26.0, 20.05, 40.0)])
  (found, rig) = first_crash(Rig.straight(3, pose(30.0, 25.0, -5.0)), depot, :backward, 0)
  expect (found.spot(rig, depot) - point(20.05, 26.0)).length() < 1e-9
}

test "a tree can touch the side of a middle trailer, away from any corner" {
  rig = Rig.straight(3, pose(20.0, 25.0))
  depot = yard(3, [round(:tree, 31.0, 22.76, 1.0)])
  found = Crash.scrape(Contact { part: :body(2), obstacle: 0 })
  expect crash(rig, depot) == found
  expect (found.spot(rig, depot) - point(31.0, 23.75)).length() < 1e-9
  expect crash(rig, yard(3, [round(:tree, 31.0, 22.74, 1.0)])) is none
}

test "a drawbar can scrape" {
  depot = yard(1, [round(:rock, 27.1, 25.5, 0.3)])
  found = crash(Rig.straight(1, pose(20.0, 25.0)), depot)
  expect found == :scrape(Contact { part: :drawbar(1), obstacle: 0 })
}

test "each side of the yard is fenced" {
  depot = yard(1)
  start = Rig.straight(1, pose(50.0, 25.0, each(0.0, 90.0, 180.0, 270.0)))
  (found, rig) = first_crash(start, depot, :forward, 0)
  expect found is :scrape(Contact { part: :body(0), .. })
  from_edge = (found.spot(rig, depot) - point(50.0, 25.0)).abs() - point(50.0, 25.0)
  expect max(from_edge.x, from_edge.y).abs() < 0.11
}

test "the whole rig has to be in the bay, facing out" {
  bay = yard(3).bay
  expect miss(Rig.straight(3, pose(each(5.05, 7.95), each(23.8, 26.2))), bay) is none
  expect miss(Rig.straight(3, pose(8.05, 25.0)), bay) == :sticks_out(0, :front_left)
  expect miss(Rig.straight(3, pose(4.95, 25.0)), bay) == :sticks_out(3, :rear_right)
  expect miss(Rig.straight(3, pose(6.0, 25.0, -3.0)), bay) == :sticks_out(0, :front_right)
  expect miss(Rig.straight(3, pose(35.5, 25.0, 180.0)), bay) == :nose_first
}
