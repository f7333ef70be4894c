// The ink in each hair of a brush. Only the functions here can change it, so their claims cover
// every way that ink comes, goes or moves.
import vectors { Vec2 }
import ./ink { Ink, Percent, Units }

pub const hair_count = 240

// Two hairs touch if their tips are this close, where the brush's radius is 1.
const touching_distance = 0.09

// In one moment of touching, a hair passes on one part in this many of its lead over the other.
const wicking_slowness = 24

pub type HairId = Int where 0 <= it < hair_count
pub type Tips = List<Vec2<F64>> where it.size == hair_count

pub type Loads { pub readonly inks: List<Ink> } where inks.size == hair_count

pub fn Loads.dry() -> Loads {
  claim every ink in result.inks { ink.units() == 0 }

  Loads { inks: List.filled(hair_count, Ink {}) }
}

pub fn Loads.water(self) -> Int { @inks.sum(ink => ink.water) }
pub fn Loads.soot(self) -> Int { @inks.sum(ink => ink.soot) }
pub fn Loads.units(self) -> Int { @water() + @soot() }

// Dips one hair. The part that goes under trades what it had for the dish's ink, and the part
// that stays above keeps its own.
pub fn Loads.dip(edit self, hair: HairId, submerged: Units, strength: Percent) {
  claim @inks[hair].units() == max(old @inks[hair].units(), submerged)
  claim every other in 0..hair_count { other == hair or @inks[other] == old @inks[other] }

  _ = @inks[hair].draw_off(submerged)
  @inks[hair] = @inks[hair].plus(Ink.mixed(submerged, strength))
}

// Takes ink from one hair, for the paper or a cloth.
pub fn Loads.give(edit self, hair: HairId, wanted: Units) -> Ink {
  claim result.units() == min(wanted, old @inks[hair].units())
  claim result.water <= old @inks[hair].water and result.soot <= old @inks[hair].soot
  claim @inks[hair].water == old @inks[hair].water - result.water
  claim @inks[hair].soot == old @inks[hair].soot - result.soot
  claim every other in 0..hair_count { other == hair or @inks[other] == old @inks[other] }

  @inks[hair].draw_off(wanted)
}

pub fn are_touching(a: Vec2<F64>, b: Vec2<F64>) -> Bool {
  (dx, dy) = (a.x - b.x, a.y - b.y)
  dx * dx + dy * dy <= touching_distance * touching_distance
}

// Lets ink creep from the wetter to the drier hair of each pair, if they touch.
pub fn Loads.wick(edit self, pairs: [(HairId, HairId)], tips: Tips) {
  claim before Loads.level(_, a, b) { are_touching(tips[a], tips[b]) }
  claim @water() == old @water() and @soot() == old @soot()

  // A hair that touches no other neither gains nor loses.
  claim every hair in 0..hair_count {
    if is_alone(hair, tips) { @inks[hair] == old @inks[hair] }
  }

  for (a, b) in pairs {
    if are_touching(tips[a], tips[b]) { @level(a, b) }
  }
}

spec fn is_alone(hair: HairId, tips: Tips) -> Bool {
  every other in 0..hair_count {
    other == hair
      or not (are_touching(tips[hair], tips[other]) or are_touching(tips[other], tips[hair]))
  }
}

fn Loads.level(edit self, a: HairId, b: HairId) {
  claim @inks[a].water + @inks[b].water == old (@inks[a].water + @inks[b].water)
  claim @inks[a].soot + @inks[b].soot == old (@inks[a].soot + @inks[b].soot)
  claim every other in 0..hair_count {
    other == a or other == b or @inks[other] == old @inks[other]
  }

  (wetter, drier) = if @inks[a].units() >= @inks[b].units() { (a, b) } else { (b, a) }
  lead = @inks[wetter].units() - @inks[drier].units()
  passed = @inks[wetter].draw_off(lead / wicking_slowness)
  @inks[drier] = @inks[drier].plus(passed)
}
