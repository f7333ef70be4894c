// Which hairs touch. Creeping and stirring both pass ink only between those, and both prove it by
// following the ink in a group of hairs.
import vectors { Vec2 }
import ./ink { Ink }
import ./loads { HairId, Tips, hair_count }

// Two hairs touch if their tips are this close, where the brush's radius is 1.
const touching_distance = 0.09

pub fn are_touching(a: Vec2<F64>, b: Vec2<F64>) -> Bool {
  claim result == ((a.x - b.x) * (a.x - b.x) + (a.y - b.y) * (a.y - b.y) <= 0.09 * 0.09)

  (dx, dy) = (a.x - b.x, a.y - b.y)
  dx * dx + dy * dy <= touching_distance * touching_distance
}

// Whether no hair in a group touches one that's outside it.
pub spec fn is_apart(group: Set<Int>, tips: Tips) -> Bool {
  every a in 0..hair_count {
    every b in 0..hair_count {
      if are_touching(tips[a], tips[b]) { group.has(a) == group.has(b) }
    }
  }
}

// The water and the soot in a group's hairs.
pub spec fn held_by(group: Set<Int>, inks: [Ink]) -> (Int, Int) {
  last = inks.last() else return (0, 0)
  (water, soot) = held_by(group, inks[..inks.size - 1])
  if group.has(inks.size - 1) { (water + last.water, soot + last.soot) } else { (water, soot) }
}

// If ink has passed only between two hairs, a group that has both or neither holds what it did.
pub proof fn groups_keep_their_ink(earlier: [Ink], later: [Ink], a: HairId, b: HairId) {
  require earlier.size == hair_count and later.size == hair_count
  require every hair in 0..hair_count { hair == a or hair == b or later[hair] == earlier[hair] }
  require later[a].water + later[b].water == earlier[a].water + earlier[b].water
  require later[a].soot + later[b].soot == earlier[a].soot + earlier[b].soot
  claim every group: Set<Int> {
    if group.has(a) == group.has(b) { held_by(group, later) == held_by(group, earlier) }
  }

  prove every group: Set<Int> {
    if group.has(a) == group.has(b) { held_by(group, later) == held_by(group, earlier) }
  } by {
    if a != b { only_two_differ(group, earlier, later, a, b) }
  }
}

// If two lists differ only at two hairs, a group's ink differs by the change in those of them that
// it has.
proof fn only_two_differ(group: Set<Int>, earlier: [Ink], later: [Ink], a: HairId, b: HairId) {
  require earlier.size == later.size and a != b
  require every hair in 0..later.size { hair == a or hair == b or later[hair] == earlier[hair] }
  claim held_by(group, later).0 - share(group, later, a).water - share(group, later, b).water
    == held_by(group, earlier).0 - share(group, earlier, a).water - share(group, earlier, b).water
  claim held_by(group, later).1 - share(group, later, a).soot - share(group, later, b).soot
    == held_by(group, earlier).1 - share(group, earlier, a).soot - share(group, earlier, b).soot

  if later.size > 0 {
    only_two_differ(group, earlier[..later.size - 1], later[..later.size - 1], a, b)
  }
}

spec fn share(group: Set<Int>, inks: [Ink], hair: HairId) -> Ink {
  if hair < inks.size and group.has(hair) { inks[hair] } else { Ink {} }
}
