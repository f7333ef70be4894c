// Each time that the brush bends, ink creeps from wetter hairs to the drier ones that they touch.
import ./ink { Ink }
import ./loads { HairId, Loads, Tips, hair_count }
import ./touching { are_touching, groups_keep_their_ink, held_by, is_apart }

// In one moment of touching, a hair passes on one part in this many of its lead over the other.
const creeping_slowness = 24

// Lets ink creep from the wetter to the drier hair of each pair, if they touch.
pub fn creep(edit loads: Loads, pairs: [(HairId, HairId)], tips: Tips) {
  // Each hair ends with just what the touching pairs have handed on, one pair at a time.
  claim every hair: HairId {
    amount_of(loads.inks[hair]) == after_creeping(old loads.inks, pairs, tips, hair)
  }

  claim loads.water() == old loads.water() and loads.soot() == old loads.soot()

  // Choose any group of hairs. If none touches a hair outside it, no ink enters or leaves it.
  claim every group: Set<Int> {
    if is_apart(group, tips) { held_by(group, loads.inks) == held_by(group, old loads.inks) }
  }

  for at, (a, b) in pairs {
    // The pairs before this one have had their turns.
    invariant every hair: HairId {
      amount_of(loads.inks[hair]) == after_creeping(old loads.inks, pairs[..at], tips, hair)
    }

    if not are_touching(tips[a], tips[b]) { continue }
    spec earlier = loads.inks
    take_turn(edit loads, a, b)
    proof groups_keep_their_ink(earlier, loads.inks, a, b)
  }
}

// Gives one pair its turn.
fn take_turn(edit loads: Loads, a: HairId, b: HairId) {
  claim loads.inks[a].water + loads.inks[b].water == old (loads.inks[a].water + loads.inks[b].water)
  claim loads.inks[a].soot + loads.inks[b].soot == old (loads.inks[a].soot + loads.inks[b].soot)

  spec a_had = amount_of(old loads.inks[a])
  spec b_had = amount_of(old loads.inks[b])
  claim amount_of(loads.inks[a]) == after_turn(a_had, b_had)
  claim amount_of(loads.inks[b]) == after_turn(b_had, a_had)

  // The gap between the two closes by a part of itself, so ink never runs uphill or overshoots.
  spec gap = old (loads.inks[a].units() - loads.inks[b].units())
  claim loads.inks[a].units() == old loads.inks[a].units() - gap / creeping_slowness
  claim every other in 0..hair_count {
    other == a or other == b or loads.inks[other] == old loads.inks[other]
  }

  (wetter, drier) = if loads.inks[a].units() >= loads.inks[b].units() { (a, b) } else { (b, a) }
  lead = loads.inks[wetter].units() - loads.inks[drier].units()
  var left = copy loads.inks[wetter]
  passed = left.draw_off(lead / creeping_slowness)
  loads.redivide(wetter, drier, left, loads.inks[drier].plus(passed))
}

// The rest says what creeping has to do, for the claims. It shares no code with the above but
// `are_touching`.

// An Ink for proofs, whose numbers have no limits.
pub spec data Amount { water: Int, soot: Int }

pub spec fn amount_of(ink: Ink) -> Amount { Amount { water: ink.water, soot: ink.soot } }

// What a hair has once each pair has had its turn. A turn changes only the two hairs of its pair,
// and only if they touch, so ink reaches a third hair only by being handed on.
pub spec fn after_creeping(
  inks: [Ink],
  pairs: [(HairId, HairId)],
  tips: Tips,
  hair: HairId,
) -> Amount {
  require inks.size == hair_count

  (a, b) = pairs.last() else return amount_of(inks[hair])
  earlier = pairs[..pairs.size - 1]
  own = after_creeping(inks, earlier, tips, hair)
  if (hair != a and hair != b) or not are_touching(tips[a], tips[b]) { return own }
  after_turn(own, after_creeping(inks, earlier, tips, if hair == a { b } else { a }))
}

// What a hair has after one turn with another that it touches.
spec fn after_turn(own: Amount, other: Amount) -> Amount {
  (out, back) = (passed_on(own, other), passed_on(other, own))
  Amount { water: own.water - out.water + back.water, soot: own.soot - out.soot + back.soot }
}

// Only the wetter hair passes anything on: a 24th of its lead, in its own mix to the nearest unit.
spec fn passed_on(from: Amount, to: Amount) -> Amount {
  held = from.water + from.soot
  units = (held - to.water - to.soot) / 24
  if units <= 0 or held <= 0 { return Amount { water: 0, soot: 0 } }
  soot = (units * from.soot + held / 2) / held
  Amount { water: units - soot, soot }
}
