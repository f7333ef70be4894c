// Ink is counted in whole units. Each unit is either clear water or black soot, so the count says
// how wet a hair is, and the share of soot says how dark.

// The most units that one hair can hold.
pub const capacity = 100_000

pub type Units = Int where 0 <= it <= capacity
pub type Percent = Int where 0 <= it <= 100

pub data Ink { water: Units = 0, soot: Units = 0 } where water + soot <= capacity

// So many units of an ink that has this share of soot.
pub fn Ink.mixed(units: Units, strength: Percent) -> Ink {
  claim result.units() == units
  claim units * strength - 100 < result.soot * 100 <= units * strength

  soot = units * strength / 100
  Ink { water: units - soot, soot }
}

pub fn Ink.units(self) -> Units { @water + @soot }

// This runs from 0.0 for a dry hair to 1.0 for a full one.
pub fn Ink.wetness(self) -> F64 { F64(@units()) / F64(capacity) }

// This runs from 0.0 for clear water to 1.0 for pure soot.
pub fn Ink.darkness(self) -> F64 { F64(@soot) / F64(max(@units(), 1)) }

// Whether it differs from some other ink by at most so many units of water, and of soot.
pub fn Ink.is_within(self, units: Int, other: Ink) -> Bool {
  (@water - other.water).abs() <= units and (@soot - other.soot).abs() <= units
}

// Whether it has the same share of soot as some other ink, to the nearest unit.
pub spec fn Ink.is_mixed_like(self, other: Ink) -> Bool {
  (@soot * other.units() - @units() * other.soot).abs() * 2 <= other.units()
}

// Removes the units that are wanted, or all that there are if that's fewer. They have the same mix
// as the rest, to the nearest unit.
pub fn Ink.draw_off(edit self, wanted: Units) -> Ink {
  claim result.units() == min(wanted, old @units())
  claim result.water <= old @water and result.soot <= old @soot
  claim @water + result.water == old @water and @soot + result.soot == old @soot
  claim result.is_mixed_like(old self)

  held = @units()
  if wanted >= held { return replace(edit self, Ink {}) }

  soot = (wanted * @soot + held / 2) / held
  water = wanted - soot
  self = Ink { water: @water - water, soot: @soot - soot }
  Ink { water, soot }
}

pub fn Ink.plus(self, more: Ink) -> Ink {
  proved require @units() + more.units() <= capacity

  Ink { water: @water + more.water, soot: @soot + more.soot }
}
