import random
import ./fixtures { Place, outline_of, patchwork, scattered }
import ./plain { Shapes }
import ./sky { Point }

fn expect_as_plain(shapes: Shapes, points: [Point]) {
  covered = outline_of(shapes).covers_each(points.size, at => points[at].degrees())
  expect covered == points.map(point => shapes.cover(point))
}

test "with no boxes nothing is covered, and with no list of them everything is" {
  place = each(Place.all).point().degrees()
  expect not Outline(List<SkyBox>(), []).covers(place) and Outline(none, []).covers(place)
}

type Count = Int where 0 <= it <= 150
type Scale = Int where -12 <= it <= 11

test "a position is covered just if trying every shape says so, in any order" (
  place: Place,
  seed: u32,
  count: Count,
  scale: Scale,
) {
  var rng = random.new(seed)
  var shapes = patchwork(edit rng, place.point(), count, 2.0.powi(scale))
  var points = List.filled_by(100, _ => scattered(edit rng, place.point(), 200.0 * 2.0.powi(scale)))
  points.append(Place.all.map(other => other.point()))
  for box in (shapes.boxes else []).first_items(10) {
    for ra in [
      0.0,
      max(box.ra_min - 1e-13, 0.0),
      box.ra_min,
      box.ra_max,
      min(box.ra_max + 1e-13, 360.0),
      360.0,
    ] {
      for dec in [
        max(box.dec_min - 1e-13, -90.0),
        box.dec_min,
        box.dec_max,
        min(box.dec_max + 1e-13, 90.0),
      ] {
        points.push(Point(ra, dec))
      }
    }
  }

  expect_as_plain(shapes, points)
  if edit shapes.boxes is some(boxes) { rng.shuffle(edit boxes) }
  if edit shapes.circles is some(circles) { rng.shuffle(edit circles) }
  expect_as_plain(shapes, points)
}
