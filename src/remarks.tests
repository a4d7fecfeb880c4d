import ./app { Job }
import ./depot { block, round }
import ./depots
import ./fixtures { pose, yard }
import ./geometry { Rectangle, point }
import ./rig { Gear }

fn said(tail: geometry.Pose, obstacles: List<depot.Obstacle>, is_stopped: Bool = true) -> Text {
  (current, place) = (Rig.straight(2, tail), yard(2, obstacles))
  status: Status = if judge.crash(current, place) is some(crash) {
    :crashed(crash)
  } else {
    :driving
  }

  about(status, current, place, is_stopped)?.text else ""
}

test "a scrape names the corner or the side, and what it hit" {
  expect said(pose(40.0, 25.0, 10.0), [block(:shed, 30.0, 0.0, 39.8, 40.0)])
    == "SCRAPE! Trailer 2's rear left corner hit the shed."
  expect said(pose(40.0, 25.0), [round(:tree, 50.0, 22.8, 1.0)])
    == "SCRAPE! Trailer 1's right side hit the gum tree."
  expect said(pose(40.0, 25.0), [round(:fuel_tank, 38.1, 25.0, 2.0)])
    == "SCRAPE! Trailer 2's tail hit the fuel tank."
  expect said(pose(40.0, 25.0), [round(:rock, 62.2, 25.0, 1.0)])
    == "SCRAPE! The truck's front hit the rocks."
}

test "the narrowest gap under a meter gets a warning" {
  trees = [round(:tree, 50.0, 22.0, 1.0), round(:rock, 58.0, 27.5, 1.0)]
  expect said(pose(40.0, 25.0), trees) == "The truck's left side is 0.25 m from the rocks."
  expect said(pose(40.0, 25.0), [round(:tree, 50.0, 21.5, 1.0)]) == ""
}

test "a rig that stops partly in the bay is told what's wrong" {
  expect said(pose(9.0, 25.0), []) == "The truck's front left corner is outside the bay."
  expect said(pose(9.0, 25.0), [], is_stopped: false) == ""
  expect said(pose(28.0, 25.0, 180.0), []) == "Not parked: the rig has to be backed in."
  remark = about(:driving, Rig.straight(2, pose(4.0, 25.0)), yard(2), true)
  expect remark?.mark?.spot == point(4.0, 23.75)
}

test "a stopped rig is told of a close call outside the bay, or else of the corner that's out" {
  tree = round(:tree, 15.0, 28.7, 1.0)
  expect said(pose(6.0, 26.3), [tree])
    == "Not parked. Trailer 1's left side is 0.15 m from the gum tree."
  dock = block(:dock, 0.0, 20.0, 4.5, 30.0)
  expect said(pose(5.3, 25.0, 4.0), [dock]) == "The truck's front left corner is outside the bay."
}

type ShortOfBay = Int where 0 <= it <= 200

// A margin of 35 cm on every side reaches just under half a meter at the corners.
fn is_within_half_a_meter(current: Rig, place: Depot) -> Bool {
  current.parts().any(part => {
    outline = current.outline(part)
    grown = Rectangle { ..outline, length: outline.length + 0.7, width: outline.width + 0.7 }
    place.obstacles.any(obstacle => grown.touches(obstacle.shape))
  })
}

test "a rig within half a meter of anything is warned of it, whether it's rolling or stopped" (
  job: Job,
  short_of_bay: ShortOfBay,
  gear: Gear,
  wheel: Notch,
) {
  place = depots.all[job]
  var current = copy place.route()[short_of_bay].rig
  for _ in 0..200 {
    current = current.rolled(gear, wheel)
    if judge.crash(current, place) is not none { return }
    if not is_within_half_a_meter(current, place) { continue }
    for is_stopped in [false, true] {
      remark = about(:driving, current, place, is_stopped) else panic("there's no remark")
      spot = remark.mark?.spot else panic("{remark.text} has no mark")
      expect remark.text.contains(" m from ")
      expect place.obstacles.any(obstacle => obstacle.shape.distance(spot) < 0.5)
    }
  }
}
