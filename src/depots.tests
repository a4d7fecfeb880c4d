import ./attempt { Attempt }
import ./fixtures
import ./judge

test "every depot is parked by backing along its way out" {
  var attempt = Attempt.new(all[each(0..all.size)])
  expect attempt.status() is :driving
  fixtures.back_in(edit attempt)
  attempt.shift(none)
  expect attempt.status() is :parked
}

test "no depot is won by backing up with the wheel left alone" {
  var attempt = Attempt.new(all[each(0..all.size)])
  attempt.shift(:backward)
  while attempt.status() is :driving {
    expect judge.miss(attempt.rig(), attempt.depot.bay) is not none
    attempt.roll()
  }
}

test "nothing stands in a bay" {
  depot = all[each(0..all.size)]
  expect depot.obstacles.all(obstacle => not depot.bay.touches(obstacle.shape))
}

test "the jobs work up from one trailer to three" {
  expect all.map(each => each.trailers) == [1, 1, 1, 2, 2, 3, 3]
}

test "a rig starts nearly straight" {
  start = all[each(0..all.size)].start()
  for trailer in 1..=start.trailers() { expect start.hitch_degrees(trailer).abs() < 10.0 }
}

test "every yard is fenced all the way around" {
  place = all[each(0..all.size)]
  for side in depot.fence(place.size) { expect place.obstacles.has(side) }
}

test "the last bay is between the fuel tank and the cattle pen" {
  place = all[all.size - 1]
  beside = [1.0, -1.0].map(side => {
    spot = place.bay.middle.offset(7.0, side * (place.bay.width / 2.0 + 2.0))
    place.obstacles.first_where(obstacle => obstacle.shape.distance(spot) < 0.0)?.kind
  })

  expect beside[0] == :fuel_tank and beside[1] == :cattle_pen
}

test "each depot has a name of its own" {
  for job, place in all { expect find(place.name) == job }
  expect find("Test Yard") is none
}
