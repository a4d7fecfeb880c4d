// Paints a depot and a rig. Whatever is solid is painted from the shape that the judge uses, and
// decoration stays inside that shape.
import ./attempt { History }
import ./camera { Camera }
import ./depot { Depot, Obstacle, Waypoint }
import ./gauges
import ./geometry { Point, Pose, Rectangle, Shape, point }
import ./paint { Layer, Paint, blend, unit_paint }
import ./picture { Picture }
import ./rig { Rig }

// The width of a fence or a rail, and of a tank's wall.
const rim = 0.6

// Returns a view of the whole yard and its fence.
pub fn overview(depot: Depot, columns: Size, rows: Size) -> Camera {
  Camera.framing(columns, rows, depot.size * 0.5, depot.size + point(2.0, 2.0) * rim)
}

// Returns a view that's twice as close, around `center`.
pub fn close_up(depot: Depot, columns: Size, rows: Size, center: Point) -> Camera {
  whole = overview(depot, columns, rows)
  Camera { ..whole, center, meters_per_column: whole.meters_per_column / 2.0 }
}

spec fn is_painted(wanted: Shape, layer: Layer) -> Bool {
  any Picture.fill(_, shape, paint, inset) returned _ {
    identical(shape, wanted) and paint.layer == layer and inset == 0.0
  }
}

pub fn paint_depot(edit picture: Picture, depot: Depot) {
  // The bay's paint goes on the very rectangle that parking is judged by, and on nothing else.
  claim Picture.fill(paint: :bay) called
  claim before Picture.fill(_, shape, paint, inset) {
    if paint is :bay {
      identical(shape, Shape.rectangle(depot.bay)) and inset == 0.0
    }
  }

  // Every obstacle is painted to its edge, and no ground is painted over one.
  claim every obstacle in depot.obstacles { is_painted(obstacle.shape, :scenery) }
  claim before Picture.fill(_, _, paint, _) { paint.layer is :scenery or Picture.fill never called }

  picture.fill(:rectangle(depot.bay), :bay)
  picture.write_name(depot.bay.middle.at, "BAY", Paint.truck.rgb.color())

  // The sides of the fence overlap, so the scrub goes on after all four of them.
  fence = depot.obstacles.filter(obstacle => obstacle.kind is :fence)
  for index, side in fence {
    invariant every done in fence[..index] { is_painted(done.shape, :scenery) }

    picture.fill(side.shape, :timber)
  }

  for side in fence { picture.fill(side.shape, :scrub, inset: rim) }
  for obstacle in depot.obstacles { paint_obstacle(edit picture, obstacle) }
}

fn paint_obstacle(edit picture: Picture, obstacle: Obstacle) {
  shape = obstacle.shape
  (edge, inside, name): (Paint, Paint, Str) = match obstacle.kind {
    :fence => return
    :shed => (:dark_iron, :iron, "SHED")
    :dock => (:timber, :timber, "")
    :fuel_tank => (:iron, :diesel, "FUEL")
    :water_tank => (:iron, :water, "TANK")
    :cattle_pen => (:timber, :mud, "CATTLE")
    :hay => (:timber, :straw, "HAY")
    :ute => (:water, :water, "ute")
    :tree => (:leaves, :leaves, "gum")
    :rock => (:stone, :stone, "")
  }

  picture.fill(shape, edge)
  picture.fill(shape, inside, inset: rim)
  (southwest, northeast) = shape.bounds()
  ink: u8 = if inside is :mud | :diesel | :water { 255 } else { 0 }
  picture.write_name(southwest.mix(northeast, 0.5), name, :rgb(ink, ink, ink))
  if obstacle.kind is :cattle_pen and shape is :rectangle(pen) { paint_cattle(edit picture, pen) }
}

// Spreads a herd along the pen. The steps don't repeat, so it looks scattered but stays still.
fn paint_cattle(edit picture: Picture, pen: Rectangle) {
  herd = (pen.length / 2.6).to_int_clamped(1)
  for cow in 0..herd {
    ahead = ((F64(cow) + 0.5) / F64(herd) - 0.5) * (pen.length - 3.0)
    left = ((F64(cow) * 0.618).floor_mod(1.0) - 0.5) * (pen.width - 4.4)
    if ahead.abs() < 4.8 and left.abs() < 3.0 { continue }  // This leaves room for the name.

    middle = Pose { ..pen.middle, at: pen.middle.offset(ahead, left) }.turned(F64(cow) * 2.4)
    picture.fill(:rectangle(Rectangle { middle, length: 1.8, width: 0.9 }), :cow)
    picture.fill(:disc(middle.offset(1.1), 0.4), :stone)
  }
}

// Lays the tracks of the whole history. Those up to `bright_until` are in their unit's color, and
// the rest are faded to gray, which keeps them apart from the dirt even in 16 colors. The last
// trailer's go on top, since it leads the way in.
pub fn paint_tracks(
  edit picture: Picture,
  history: History,
  bright_until: Size,
  only_unit: Size? = none,
) {
  for (snapshots, is_faded) in [(history[bright_until..], true), (history[..bright_until], false)] {
    for unit in 0..history[0].rig.axles.size {
      if only_unit is some(chosen) and unit != chosen { continue }
      paint = unit_paint(unit)
      color = (if is_faded { blend([paint, :bay]) } else { paint.rgb }).color()
      for snapshot in snapshots {
        for tire in snapshot.rig.tires(unit) { picture.dot(tire, color) }
      }
    }
  }
}

// Dots the path that the spotter has in mind for the last trailer.
pub fn paint_route(edit picture: Picture, route: [Waypoint]) {
  for step in 0..route.size by 15 {
    ideal = route[step].rig
    picture.dot(ideal.axles[ideal.trailers()].at, :rgb(96, 255, 96))
  }
}

pub fn paint_rig(edit picture: Picture, rig: Rig) {
  // Every part is painted from the outline that the judge tests.
  claim every part in rig.parts() { is_painted(:rectangle(rig.outline(part)), :rig) }

  for part in rig.parts() {
    paint: Paint = if part is :body(unit) { unit_paint(unit) } else { :drawbar }
    picture.fill(:rectangle(rig.outline(part)), paint)
  }

  truck = rig.body(0)
  middle = Pose { ..truck.middle, at: truck.middle.offset(1.0) }
  picture.fill(:rectangle(Rectangle { middle, length: 0.9, width: truck.width }), :windscreen)
}

// A hitch's label is this many meters out from it, on the left of the unit that pulls it.
const label_reach = 5.0

// Labels each hitch with its gauge's reading. This comes last, so that the labels can keep clear of
// all the rest. One that has to move avoids the right side, and the other hitches.
pub fn label_hitches(edit picture: Picture, rig: Rig) {
  // A label in a trailer's color has the reading of that trailer's hitch.
  claim before Picture.write_label(_, text, color, _) {
    any trailer in 1..=rig.trailers() {
      color == unit_paint(trailer).rgb.color()
        and text == gauges.reading(rig.hitch_degrees(trailer)).trim()
    }
  }

  camera = picture.camera
  hitches = List.filled_by(rig.trailers(), index => rig.hitch(index + 1))
  for trailer in 1..=rig.trailers() {
    hitch = Pose { at: rig.hitch(trailer), facing: rig.axles[trailer - 1].facing }
    spot = hitch.offset(0.0, label_reach)
    if camera.cell_at(hitch.at) is none and camera.cell_at(spot) is none { continue }

    reading = gauges.reading(rig.hitch_degrees(trailer))
    picture.write_label(reading.trim(), unit_paint(trailer).rgb.color(), middle => {
      is_misleading = hitch.local(middle).y < 0.0
        or hitches.any(other => (middle - other).length() < (middle - hitch.at).length())
      (middle - spot).length() + if is_misleading { label_reach } else { 0.0 }
    })
  }
}
