// The ink in each hair of a brush. Only the functions here can change it, so their claims cover
// every way that ink comes, goes or moves. creeping.stet and stirring.stet decide where it moves.
import vectors { Vec2 }
import ./ink { Ink, Percent, Units, capacity }

pub const hair_count = 240

pub type HairId = Int where 0 <= it < hair_count
pub type Tips = List<Vec2<F64>> where it.size == hair_count

pub type Loads { pub readonly inks: List<Ink> } where inks.size == hair_count

pub fn Loads.dry() -> Loads {
  claim every ink in result.inks { ink.units() == 0 }

  Loads { inks: List.filled(hair_count, Ink {}) }
}

pub fn Loads.water(self) -> Int { @inks.sum(ink => ink.water) }
pub fn Loads.soot(self) -> Int { @inks.sum(ink => ink.soot) }
pub fn Loads.units(self) -> Int { @water() + @soot() }

// This rounds up, so it says 0 only when nothing is left.
pub fn Loads.percent_full(self) -> Int {
  spec left = @inks.sum(ink => ink.water) + @inks.sum(ink => ink.soot)
  claim (result == 0) == (left == 0)
  claim (result - 1) * hair_count * capacity < left * 100 <= result * hair_count * capacity

  (@units() * 100).ceil_div(hair_count * capacity)
}

// Dips one hair. The part that goes under trades what it had for the dish's ink, and the part
// that stays above keeps its own.
pub fn Loads.dip(edit self, hair: HairId, submerged: Units, strength: Percent) {
  claim @inks[hair].units() == max(old @inks[hair].units(), submerged)

  // It has all of the dish's ink that it took up, and the rest is ink that it had.
  spec taken = Ink.mixed(submerged, strength)
  claim 0 <= @inks[hair].soot - taken.soot <= old @inks[hair].soot
  claim 0 <= @inks[hair].water - taken.water <= old @inks[hair].water
  claim every other in 0..hair_count { other == hair or @inks[other] == old @inks[other] }

  _ = @inks[hair].draw_off(submerged)
  @inks[hair] = @inks[hair].plus(Ink.mixed(submerged, strength))
}

// Takes ink from one hair, for the paper or a cloth.
pub fn Loads.give(edit self, hair: HairId, wanted: Units) -> Ink {
  claim result.units() == min(wanted, old @inks[hair].units())
  claim result.water <= old @inks[hair].water and result.soot <= old @inks[hair].soot
  claim @inks[hair].water == old @inks[hair].water - result.water
  claim @inks[hair].soot == old @inks[hair].soot - result.soot
  claim result.is_mixed_like(old @inks[hair])
  claim every other in 0..hair_count { other == hair or @inks[other] == old @inks[other] }

  @inks[hair].draw_off(wanted)
}

// Divides the ink of two hairs between them anew. This is the only way that ink goes from hair to
// hair, and app.stet lets only creeping and stirring call it.
pub fn Loads.redivide(edit self, a: HairId, b: HairId, for_a: Ink, for_b: Ink) {
  proved require for_a.water + for_b.water == @inks[a].water + @inks[b].water
  proved require for_a.soot + for_b.soot == @inks[a].soot + @inks[b].soot
  proved require a != b or for_a == for_b
  claim @water() == old @water() and @soot() == old @soot()

  @inks[a] = for_a
  @inks[b] = for_b
}
