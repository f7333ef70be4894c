// The ink in each hair of a brush. Only the functions here can change it, so their claims cover
// every way that ink comes, goes or moves.
import vectors { Vec2 }
import ./ink { Ink, Percent, Units, capacity }

pub const hair_count = 240

// Two hairs touch if their tips are this close, where the brush's radius is 1.
const touching_distance = 0.09

// In one moment of touching, a hair passes on one part in this many of its lead over the other.
const wicking_slowness = 24

pub type HairId = Int where 0 <= it < hair_count
pub type Tips = List<Vec2<F64>> where it.size == hair_count

pub type Loads { pub readonly inks: List<Ink> } where inks.size == hair_count

pub fn Loads.dry() -> Loads {
  claim every ink in result.inks { ink.units() == 0 }

  Loads { inks: List.filled(hair_count, Ink {}) }
}

pub fn Loads.water(self) -> Int { @inks.sum(ink => ink.water) }
pub fn Loads.soot(self) -> Int { @inks.sum(ink => ink.soot) }
pub fn Loads.units(self) -> Int { @water() + @soot() }

// This rounds up, so it says 0 only when nothing is left.
pub fn Loads.percent_full(self) -> Int {
  spec left = @inks.sum(ink => ink.water) + @inks.sum(ink => ink.soot)
  claim (result == 0) == (left == 0)
  claim (result - 1) * hair_count * capacity < left * 100 <= result * hair_count * capacity

  (@units() * 100).ceil_div(hair_count * capacity)
}

// Dips one hair. The part that goes under trades what it had for the dish's ink, and the part
// that stays above keeps its own.
pub fn Loads.dip(edit self, hair: HairId, submerged: Units, strength: Percent) {
  claim @inks[hair].units() == max(old @inks[hair].units(), submerged)

  // It has all of the dish's ink that it took up, and the rest is ink that it had.
  spec taken = Ink.mixed(submerged, strength)
  claim 0 <= @inks[hair].soot - taken.soot <= old @inks[hair].soot
  claim 0 <= @inks[hair].water - taken.water <= old @inks[hair].water
  claim every other in 0..hair_count { other == hair or @inks[other] == old @inks[other] }

  _ = @inks[hair].draw_off(submerged)
  @inks[hair] = @inks[hair].plus(Ink.mixed(submerged, strength))
}

// Takes ink from one hair, for the paper or a cloth.
pub fn Loads.give(edit self, hair: HairId, wanted: Units) -> Ink {
  claim result.units() == min(wanted, old @inks[hair].units())
  claim result.water <= old @inks[hair].water and result.soot <= old @inks[hair].soot
  claim @inks[hair].water == old @inks[hair].water - result.water
  claim @inks[hair].soot == old @inks[hair].soot - result.soot
  claim result.is_mixed_like(old @inks[hair])
  claim every other in 0..hair_count { other == hair or @inks[other] == old @inks[other] }

  @inks[hair].draw_off(wanted)
}

pub fn are_touching(a: Vec2<F64>, b: Vec2<F64>) -> Bool {
  claim result == ((a.x - b.x) * (a.x - b.x) + (a.y - b.y) * (a.y - b.y) <= 0.09 * 0.09)

  (dx, dy) = (a.x - b.x, a.y - b.y)
  dx * dx + dy * dy <= touching_distance * touching_distance
}

// Lets ink creep from the wetter to the drier hair of each pair, if they touch.
pub fn Loads.wick(edit self, pairs: [(HairId, HairId)], tips: Tips) {
  // Each hair ends with just what the touching pairs have handed on, one pair at a time.
  claim every hair: HairId {
    amount_of(@inks[hair]) == after_creeping(old @inks, pairs, tips, hair)
  }

  claim @water() == old @water() and @soot() == old @soot()

  // Choose any group of hairs. If none touches a hair outside it, no ink enters or leaves it.
  claim every group: Set<Int> {
    if is_apart(group, tips) { held_by(group, @inks) == held_by(group, old @inks) }
  }

  for at, (a, b) in pairs {
    // The pairs before this one have had their turns.
    invariant every hair: HairId {
      amount_of(@inks[hair]) == after_creeping(old @inks, pairs[..at], tips, hair)
    }

    if not are_touching(tips[a], tips[b]) { continue }
    spec earlier = @inks
    @level(a, b)
    prove every group: Set<Int> {
      if group.has(a) == group.has(b) { held_by(group, @inks) == held_by(group, earlier) }
    } by {
      if a != b { only_two_differ(group, earlier, @inks, a, b) }
    }
  }
}

// An Ink for proofs, whose numbers have no limits.
pub spec data Amount { water: Int, soot: Int }

pub spec fn amount_of(ink: Ink) -> Amount { Amount { water: ink.water, soot: ink.soot } }

// What a hair has once each pair has had its turn. A turn changes only the two hairs of its pair,
// and only if they touch, so ink reaches a third hair only by being handed on.
pub spec fn after_creeping(
  inks: [Ink],
  pairs: [(HairId, HairId)],
  tips: Tips,
  hair: HairId,
) -> Amount {
  require inks.size == hair_count

  (a, b) = pairs.last() else return amount_of(inks[hair])
  earlier = pairs[..pairs.size - 1]
  own = after_creeping(inks, earlier, tips, hair)
  if (hair != a and hair != b) or not are_touching(tips[a], tips[b]) { return own }
  after_turn(own, after_creeping(inks, earlier, tips, if hair == a { b } else { a }))
}

// What a hair has after one turn with another that it touches.
spec fn after_turn(own: Amount, other: Amount) -> Amount {
  (out, back) = (passed_on(own, other), passed_on(other, own))
  Amount { water: own.water - out.water + back.water, soot: own.soot - out.soot + back.soot }
}

// Only the wetter hair passes anything on: a 24th of its lead, in its own mix to the nearest unit.
spec fn passed_on(from: Amount, to: Amount) -> Amount {
  held = from.water + from.soot
  units = (held - to.water - to.soot) / 24
  if units <= 0 or held <= 0 { return Amount { water: 0, soot: 0 } }
  soot = (units * from.soot + held / 2) / held
  Amount { water: units - soot, soot }
}

spec fn is_apart(group: Set<Int>, tips: Tips) -> Bool {
  every a in 0..hair_count {
    every b in 0..hair_count {
      if are_touching(tips[a], tips[b]) { group.has(a) == group.has(b) }
    }
  }
}

// The water and the soot in a group's hairs.
spec fn held_by(group: Set<Int>, inks: [Ink]) -> (Int, Int) {
  last = inks.last() else return (0, 0)
  (water, soot) = held_by(group, inks[..inks.size - 1])
  if group.has(inks.size - 1) { (water + last.water, soot + last.soot) } else { (water, soot) }
}

// If two lists differ only at two hairs, a group's ink differs by the change in those of them that
// it has.
proof fn only_two_differ(group: Set<Int>, earlier: [Ink], later: [Ink], a: HairId, b: HairId) {
  require earlier.size == later.size and a != b
  require every hair in 0..later.size { hair == a or hair == b or later[hair] == earlier[hair] }
  claim held_by(group, later).0 - share(group, later, a).water - share(group, later, b).water
    == held_by(group, earlier).0 - share(group, earlier, a).water - share(group, earlier, b).water
  claim held_by(group, later).1 - share(group, later, a).soot - share(group, later, b).soot
    == held_by(group, earlier).1 - share(group, earlier, a).soot - share(group, earlier, b).soot

  if later.size > 0 {
    only_two_differ(group, earlier[..later.size - 1], later[..later.size - 1], a, b)
  }
}

spec fn share(group: Set<Int>, inks: [Ink], hair: HairId) -> Ink {
  if hair < inks.size and group.has(hair) { inks[hair] } else { Ink {} }
}

fn Loads.level(edit self, a: HairId, b: HairId) {
  claim @inks[a].water + @inks[b].water == old (@inks[a].water + @inks[b].water)
  claim @inks[a].soot + @inks[b].soot == old (@inks[a].soot + @inks[b].soot)

  claim amount_of(@inks[a]) == after_turn(amount_of(old @inks[a]), amount_of(old @inks[b]))
  claim amount_of(@inks[b]) == after_turn(amount_of(old @inks[b]), amount_of(old @inks[a]))

  // The gap between the two closes by a part of itself, so ink never runs uphill or overshoots.
  spec gap = old (@inks[a].units() - @inks[b].units())
  claim @inks[a].units() == old @inks[a].units() - gap / wicking_slowness
  claim every other in 0..hair_count {
    other == a or other == b or @inks[other] == old @inks[other]
  }

  (wetter, drier) = if @inks[a].units() >= @inks[b].units() { (a, b) } else { (b, a) }
  lead = @inks[wetter].units() - @inks[drier].units()
  passed = @inks[wetter].draw_off(lead / wicking_slowness)
  @inks[drier] = @inks[drier].plus(passed)
}

// Has each pair that touches share its ink, round after round, until none has any more to share.
pub fn Loads.stir(edit self, pairs: [(HairId, HairId)], tips: Tips) {
  claim @water() == old @water() and @soot() == old @soot()
  claim if are_linked(pairs, tips) { @is_even() }
  claim terminates

  // Only hairs that touch share ink, so none enters or leaves a group that touches no other.
  claim before Loads.mingle(a: a, b: b) { are_touching(tips[a], tips[b]) }
  claim every group: Set<Int> {
    if is_apart(group, tips) { held_by(group, @inks) == held_by(group, old @inks) }
  }

  loop {
    decreases @unevenness()

    spec at_first = @unevenness()
    var has_moved = false
    for at, (a, b) in pairs {
      invariant has_moved or are_mingled(pairs[..at], tips, @inks)
      invariant @unevenness() <= at_first and (not has_moved or @unevenness() < at_first)

      if not are_touching(tips[a], tips[b]) or @inks[a].is_within(1, @inks[b]) { continue }
      @mingle(a, b)
      has_moved = true
    }

    if not has_moved { break }
  }

  if are_linked(pairs, tips) {
    proof links_keep_close(pairs, tips, @inks, hair_count - 1)
  }
}

// No two hairs differ by more than 500 units of water, or by more than 500 of soot.
pub spec fn Loads.is_even(self) -> Bool {
  every a in @inks {
    every b in @inks { a.water - b.water <= 500 and a.soot - b.soot <= 500 }
  }
}

// Sharing always lowers this, and so stirring comes to an end.
spec fn Loads.unevenness(self) -> Int {
  claim result >= 0

  @inks.sum(ink => ink.water * ink.water + ink.soot * ink.soot)
}

pub spec fn Loads.is_stirred_from(self, earlier: Loads) -> Bool {
  @is_even() and @water() == earlier.water() and @soot() == earlier.soot()
}

// Whether each hair but the first is paired with an earlier one that it touches.
pub fn are_linked(pairs: [(HairId, HairId)], tips: Tips) -> Bool {
  every hair in 1..hair_count {
    pairs.any(((a, b)) => a == hair and b < a and are_touching(tips[a], tips[b]))
  }
}

spec fn are_mingled(pairs: [(HairId, HairId)], tips: Tips, inks: [Ink]) -> Bool {
  require inks.size == hair_count

  every (a, b) in pairs {
    if are_touching(tips[a], tips[b]) { inks[a].is_within(1, inks[b]) }
  }
}

// Each link allows a unit's difference, and no hair is more than 239 links from the first.
proof fn links_keep_close(pairs: [(HairId, HairId)], tips: Tips, inks: [Ink], last: HairId) {
  require inks.size == hair_count and are_linked(pairs, tips) and are_mingled(pairs, tips, inks)
  claim every hair in 0..=last { inks[hair].is_within(hair, inks[0]) }

  if last > 0 { links_keep_close(pairs, tips, inks, last - 1) }
}

// Leaves each of two hairs with half of their water and half of their soot. One gets any odd unit
// of water and the other any of soot, so that neither is overfilled.
fn Loads.mingle(edit self, a: HairId, b: HairId) {
  proved require not @inks[a].is_within(1, @inks[b])
  claim @unevenness() < old @unevenness()
  claim @water() == old @water() and @soot() == old @soot()
  claim every other in 0..hair_count {
    other == a or other == b or @inks[other] == old @inks[other]
  }

  claim every group: Set<Int> {
    if group.has(a) == group.has(b) { held_by(group, @inks) == held_by(group, old @inks) }
  }

  (water, soot) = (@inks[a].water + @inks[b].water, @inks[a].soot + @inks[b].soot)
  @inks[a] = Ink { water: water - water / 2, soot: soot / 2 }
  @inks[b] = Ink { water: water / 2, soot: soot - soot / 2 }
  prove every group: Set<Int> {
    if group.has(a) == group.has(b) { held_by(group, @inks) == held_by(group, old @inks) }
  } by {
    only_two_differ(group, old @inks, @inks, a, b)
  }
}
