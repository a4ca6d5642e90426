// The familiar musical proportions. One of them pulls an answer in if that's where it lands, and an
// arrow points at those that lie ahead of it, however far it gets.
import ./rhythm { Rhythm, square }

// A family is a proportion with its gaps in any order.
pub table Family | title: Str  | beats: [Int; 3] {
  march          | "march"     | [1, 1, 1]
  gallop         | "gallop"    | [1, 1, 2]
  skip           | "skip"      | [1, 2, 2]
  flourish       | "flourish"  | [1, 1, 3]
  staircase      | "staircase" | [1, 2, 3]
  aksak          | "aksak"     | [2, 2, 3]
  tresillo       | "tresillo"  | [3, 3, 2]
}

// A pattern is one order of a family's gaps, such as 1:2:1.
pub data Pattern { family: Family, key label: Text, rhythm: Rhythm }

pub const patterns: List<Pattern> = Family.all.flat_map(family => orders_of(family))

// A pattern catches answers that land within this distance of it.
const reach = 52

fn orders_of(family: Family) -> List<Pattern> {
  (a, b, c) = (family.beats[0], family.beats[1], family.beats[2])
  var found = List<Pattern>()
  for (x, y, z) in [(a, b, c), (a, c, b), (b, a, c), (b, c, a), (c, a, b), (c, b, a)] {
    pattern = Pattern { family, label: "{x}:{y}:{z}", rhythm: Rhythm.of_gaps(x, y, z) }
    if not found.has(pattern) { found.push(pattern) }
  }

  found
}

// The order that the family is known by.
pub fn Family.usual(self) -> Pattern { orders_of(self)[0] }

pub fn nearest(rhythm: Rhythm) -> Pattern {
  claim patterns.has(result)
  claim every other in patterns {
    rhythm.squared_distance(result.rhythm) <= rhythm.squared_distance(other.rhythm)
  }

  patterns.min_by(pattern => rhythm.squared_distance(pattern.rhythm)) else panic("no patterns")
}

pub spec fn moved_toward(pattern: Pattern, heard: Rhythm, tapped: Rhythm) -> Bool {
  tapped.squared_distance(pattern.rhythm) < heard.squared_distance(pattern.rhythm)
}

// Whether `credited` is the right pattern, or the right lack of one, for an answer. Only the
// nearest can pull it in. It has to end within 52 parts, with at most two thirds of the way left.
pub spec fn is_right_credit(credited: Pattern?, heard: Rhythm, tapped: Rhythm) -> Bool {
  pattern = nearest(tapped)
  (before, after) =
    (heard.squared_distance(pattern.rhythm), tapped.squared_distance(pattern.rhythm))
  is_pulled = after <= 52 * 52 and 3 * 3 * after <= 2 * 2 * before and heard != tapped
  if is_pulled { credited == pattern } else { credited is none }
}

// The pattern that pulled an answer in, if any did. It's the one nearest to the answer, as long as
// the answer is within its reach and has come at least a third of the way from what was heard.
pub fn pull(heard: Rhythm, tapped: Rhythm) -> Pattern? {
  claim is_right_credit(result, heard, tapped)

  // No pattern gets the credit for an answer that stayed put, or that moved away from it.
  claim if result is some(pattern) { moved_toward(pattern, heard, tapped) }

  pattern = nearest(tapped)
  before = heard.squared_distance(pattern.rhythm)
  after = tapped.squared_distance(pattern.rhythm)
  if before > 0 and after <= square(reach) and 9 * after <= 4 * before { pattern } else { none }
}

// Whether an arrow heads within 30 degrees of an order that's the family's nearest to what was
// heard, and ends closer to that order than it began.
pub spec fn is_pointing_at(family: Family, heard: Rhythm, tapped: Rhythm) -> Bool {
  any order in patterns {
    order.family == family
      and is_nearest_order(order, heard)
      and is_within_30_degrees(heard, tapped, order.rhythm)
      and moved_toward(order, heard, tapped)
  }
}

spec fn is_nearest_order(order: Pattern, heard: Rhythm) -> Bool {
  every other in patterns {
    if other.family == order.family {
      heard.squared_distance(order.rhythm) <= heard.squared_distance(other.rhythm)
    }
  }
}

// The square of the cosine of 30 degrees is three quarters.
spec fn is_within_30_degrees(corner: Rhythm, one: Rhythm, other: Rhythm) -> Bool {
  dot = dot_product(corner, one, other)
  dot > 0 and 4 * dot * dot >= 3 * corner.squared_distance(one) * corner.squared_distance(other)
}

spec fn dot_product(corner: Rhythm, one: Rhythm, other: Rhythm) -> Int {
  (one.first - corner.first) * (other.first - corner.first)
    + (one.second - corner.second) * (other.second - corner.second)
    + (one.third - corner.third) * (other.third - corner.third)
}

pub fn points_at(family: Family, heard: Rhythm, tapped: Rhythm) -> Bool {
  claim result == is_pointing_at(family, heard, tapped)

  // An arrow never counts for a family unless it ends closer to one of its orders.
  claim if result {
    any order in patterns {
      order.family == family and moved_toward(order, heard, tapped)
    }
  }

  patterns.any(order => {
    if order.family != family or not heads_for(order, heard, tapped) { return false }
    distance = heard.squared_distance(order.rhythm)
    not patterns.any(
      other => other.family == family and heard.squared_distance(other.rhythm) < distance
    )
  })
}

// The law of cosines gives the angle from the three distances, with no rounding.
fn heads_for(order: Pattern, heard: Rhythm, tapped: Rhythm) -> Bool {
  claim result
    == (is_within_30_degrees(heard, tapped, order.rhythm) and moved_toward(order, heard, tapped))

  length = heard.squared_distance(tapped)
  (before, after) = (heard.squared_distance(order.rhythm), tapped.squared_distance(order.rhythm))
  prove length + before - after == 2 * dot_product(heard, tapped, order.rhythm)
  after < before and square(length + before - after) >= 3 * length * before
}
