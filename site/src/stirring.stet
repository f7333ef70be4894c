// Stirring has hairs that touch share their ink, until it's even through the whole brush.
import ./ink { Ink, Units }
import ./loads { HairId, Loads, Tips, hair_count }
import ./touching { are_touching, groups_keep_their_ink, held_by, is_apart }

// Has each pair that touches share its ink, round after round, until none has any more to share.
pub fn stir(edit loads: Loads, pairs: [(HairId, HairId)], tips: Tips) {
  claim loads.water() == old loads.water() and loads.soot() == old loads.soot()
  claim if are_linked(pairs, tips) { is_even(loads) }
  claim terminates

  // Only hairs that touch share ink, so none enters or leaves a group that touches no other.
  claim before mingle(a: a, b: b) { are_touching(tips[a], tips[b]) }
  claim every group: Set<Int> {
    if is_apart(group, tips) { held_by(group, loads.inks) == held_by(group, old loads.inks) }
  }

  loop {
    decreases unevenness(loads)

    spec at_first = unevenness(loads)
    var has_moved = false
    for at, (a, b) in pairs {
      invariant has_moved or are_mingled(pairs[..at], tips, loads.inks)
      invariant unevenness(loads) <= at_first and (not has_moved or unevenness(loads) < at_first)

      if not are_touching(tips[a], tips[b]) or loads.inks[a].is_within(1, loads.inks[b]) {
        continue
      }

      mingle(edit loads, a, b)
      has_moved = true
    }

    if not has_moved { break }
  }

  if are_linked(pairs, tips) {
    proof links_keep_close(pairs, tips, loads.inks, hair_count - 1)
  }
}

// Leaves each of two hairs with half of their water and half of their soot. One gets any odd unit
// of water and the other any of soot, so that neither is overfilled.
fn mingle(edit loads: Loads, a: HairId, b: HairId) {
  proved require not loads.inks[a].is_within(1, loads.inks[b])
  claim unevenness(loads) < unevenness(old loads)
  claim loads.water() == old loads.water() and loads.soot() == old loads.soot()
  claim every other in 0..hair_count {
    other == a or other == b or loads.inks[other] == old loads.inks[other]
  }

  claim every group: Set<Int> {
    if group.has(a) == group.has(b) { held_by(group, loads.inks) == held_by(group, old loads.inks) }
  }

  water = loads.inks[a].water + loads.inks[b].water
  soot = loads.inks[a].soot + loads.inks[b].soot
  for_a = Ink { water: water - water / 2, soot: soot / 2 }
  for_b = Ink { water: water / 2, soot: soot - soot / 2 }

  // The prover can find this by itself, but only after a long search.
  proof halving_lowers_squares(loads.inks[a].water, loads.inks[b].water)
  proof halving_lowers_squares(loads.inks[a].soot, loads.inks[b].soot)

  loads.redivide(a, b, for_a, for_b)
  proof groups_keep_their_ink(old loads.inks, loads.inks, a, b)
}

// Whether each hair but the first is paired with an earlier one that it touches.
pub fn are_linked(pairs: [(HairId, HairId)], tips: Tips) -> Bool {
  every hair in 1..hair_count {
    pairs.any(((a, b)) => a == hair and b < a and are_touching(tips[a], tips[b]))
  }
}

// The rest is only for the claims and their proofs.

// No two hairs differ by more than 500 units of water, or by more than 500 of soot.
pub spec fn is_even(loads: Loads) -> Bool {
  every a in loads.inks {
    every b in loads.inks { a.water - b.water <= 500 and a.soot - b.soot <= 500 }
  }
}

pub spec fn is_stirred(loads: Loads, earlier: Loads) -> Bool {
  is_even(loads) and loads.water() == earlier.water() and loads.soot() == earlier.soot()
}

// Sharing always lowers this, and so stirring comes to an end.
spec fn unevenness(loads: Loads) -> Int {
  claim result >= 0

  loads.inks.sum(ink => ink.water * ink.water + ink.soot * ink.soot)
}

proof fn halving_lowers_squares(one: Units, other: Units) {
  spec lesser = (one + other) / 2
  spec greater = one + other - lesser
  spec fall = one * one + other * other - lesser * lesser - greater * greater
  claim fall >= 0 and (fall > 0 or (one - other).abs() <= 1)
}

spec fn are_mingled(pairs: [(HairId, HairId)], tips: Tips, inks: [Ink]) -> Bool {
  require inks.size == hair_count

  every (a, b) in pairs {
    if are_touching(tips[a], tips[b]) { inks[a].is_within(1, inks[b]) }
  }
}

// Each link allows a unit's difference, and no hair is more than 239 links from the first.
proof fn links_keep_close(pairs: [(HairId, HairId)], tips: Tips, inks: [Ink], last: HairId) {
  require inks.size == hair_count and are_linked(pairs, tips) and are_mingled(pairs, tips, inks)
  claim every hair in 0..=last { inks[hair].is_within(hair, inks[0]) }

  if last > 0 { links_keep_close(pairs, tips, inks, last - 1) }
}
