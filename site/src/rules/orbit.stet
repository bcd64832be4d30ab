// Where each product sits on the round map, which is 100 units across. A product's distance from
// the middle shows its lift. Its angle means nothing, so that gives way when there's a crowd.
import ./catalog { Product }
import ./companions { Companion }

pub const rim = 43.0
pub const ring_lifts = [1, 2, 4, 8]

const outermost = 47.0
const outermost_lift = 0.5
const innermost_lift = 16.0
const distance_per_doubling = 7.0

const resting_size = 5.2
const small_size = 4.6
const featured_size = 9.0
const ring_label_size = 3.6
const max_featured = 8

// The turns from a product's own angle to try, in degrees, with the smallest first.
const turns: List<F64> =
  List.filled_by(180, step => F64(if step % 2 == 0 { step } else { -step - 1 }))

const ring_label_places: List<Point> = ring_lifts.map(ring_label_place)

pub data Point { x: F64, y: F64 }

// Angles are in degrees, clockwise from the top.
pub fn Point.at(angle: F64, distance: F64) -> Point {
  radians = angle.to_radians()
  Point {
    x: (50.0 + distance * radians.sin()).round_to(2),
    y: (50.0 - distance * radians.cos()).round_to(2),
  }
}

pub fn Point.distance_to(self, other: Point) -> F64 { (@x - other.x).hypot(@y - other.y) }

// `size` is the diameter. A featured spot is large enough to have its lift written in it.
pub data Spot { key product: Product, center: Point, size: F64, is_featured: Bool = false }

pub fn home_angle(product: Product) -> F64 {
  360.0 * (F64(Int(product)) + 0.5) / F64(Product.all.size)
}

pub fn distance_for(lift: F64) -> F64 {
  doublings = (lift.clamp(outermost_lift, innermost_lift) / outermost_lift).log2()
  outermost - distance_per_doubling * doublings
}

pub fn ring_label_place(lift: Int) -> Point { Point.at(0.0, distance_for(F64(lift))) }

// Until there are lifts to show, the products wait around the rim.
pub fn resting_spots() -> List<Spot> {
  Product.all.map(product => Spot {
    product,
    center: Point.at(home_angle(product), rim),
    size: resting_size,
  })
}

// The best companions get first choice of place. The result is in the catalog's order.
pub fn spots_by_lift(ranked: [Companion]) -> List<Spot> {
  var placed = List<Spot>()
  for companion in ranked {
    is_featured = companion.is_recommended() and placed.count(it => it.is_featured) < max_featured
    size = if is_featured { featured_size } else { small_size }
    center = find_room(companion, size, placed)
    placed.push(Spot { product: companion.product, center, size, is_featured })
  }

  placed.sorted_by(spot => Int(spot.product))
}

// The nearest free place on the companion's circle, or the least crowded if that's full.
fn find_room(companion: Companion, size: F64, placed: [Spot]) -> Point {
  (angle, distance) = (home_angle(companion.product), distance_for(companion.lift))
  var best = Point.at(angle, distance)
  var least = crowding(best, size, placed)
  for turn in turns {
    if least == 0.0 { break }
    center = Point.at(angle + turn, distance)
    amount = crowding(center, size, placed)
    if amount < least { (best, least) = (center, amount) }
  }

  best
}

// How far a new spot would reach into the spot or ring label that it overlaps most.
fn crowding(center: Point, size: F64, placed: [Spot]) -> F64 {
  var worst = 0.0
  for label in ring_label_places {
    worst = max(worst, (size + ring_label_size) / 2.0 - center.distance_to(label))
  }

  for spot in placed {
    worst = max(worst, (size + spot.size) / 2.0 - center.distance_to(spot.center))
  }

  worst
}
