// Wet hairs cling together in clumps. This file decides which hairs those are. Distances here are
// whole thousandths of the brush's radius.
import ./ink { Units, capacity }
import ./loads { HairId, hair_count }

// A trace of ink is enough to keep a few hairs together, and gives up to this much cohesion.
const film_cohesion = 200

// The rest grows with the square of the wetness, up to this much for a clump of full hairs.
const soaked_cohesion = 2200

// Clumps join only if the pull would be at most this share of their cohesion, so that one at its
// limit doesn't flicker between whole and split.
const joining_percent = 85

pub type Place = Int where -10_000 <= it <= 10_000

// Where a hair's tip would go if nothing held it, across the stroke and along it, and how wet it
// is.
pub data Tug { across: Place, along: Place, units: Units }
pub type Tugs = List<Tug> where it.size == hair_count

pub type Clump = List<HairId>

spec fn times_in(clump: [HairId], hair: HairId) -> Int { clump.count(other => other == hair) }

spec fn times_among(clumps: [Clump], hair: HairId) -> Int {
  clumps.sum(clump => times_in(clump, hair))
}

// Whether one of the clumps has all of these hairs.
pub spec fn is_whole_among(clumps: [Clump], hairs: [HairId]) -> Bool {
  any clump in clumps {
    every hair in hairs { clump.has(hair) }
  }
}

// The pull on a clump is how far apart its hairs are trying to go, either across or along. Hairs
// are springy, so even two that are bound for the same place push each other a little.
pub fn pull(clump: [HairId], tugs: Tugs) -> Int {
  claim every a in clump {
    every b in clump {
      tugs[a].across - tugs[b].across <= result and tugs[a].along - tugs[b].along <= result
    }
  }

  // It's never overstated, or a clump could split when it should have held.
  claim result <= 1 or any a in clump {
    any b in clump {
      tugs[a].across - tugs[b].across == result or tugs[a].along - tugs[b].along == result
    }
  }

  claim (result == 0) == (clump.size <= 1)

  if clump.size <= 1 { return 0 }
  across = span(clump.map(hair => tugs[hair].across))
  max(max(across, span(clump.map(hair => tugs[hair].along))), 1)
}

fn span(places: [Place]) -> Int { (places.max() else 0) - (places.min() else 0) }

// The most pull that a clump's wetness can hold.
pub fn cohesion(clump: [HairId], tugs: Tugs) -> Int {
  claim result >= 0
  claim result == cohesion_of(clump.sum(hair => Int(tugs[hair].units)) / max(clump.size, 1))
  claim if clump.all(hair => tugs[hair].units == 0) { result == 0 }

  mean_units = clump.sum(hair => Int(tugs[hair].units)) / max(clump.size, 1)
  cohesion_of(mean_units)
}

fn cohesion_of(units: Int) -> Int {
  min(units / 10, film_cohesion) + units * units / capacity * soaked_cohesion / capacity
}

pub proof fn wetter_coheres_no_less(drier: Units, wetter: Units) {
  claim if drier <= wetter { cohesion_of(drier) <= cohesion_of(wetter) }
  claim cohesion_of(0) == 0 and cohesion_of(capacity) == film_cohesion + soaked_cohesion
}

// Whether a clump can bear the pull on it.
pub fn coheres(clump: [HairId], tugs: Tugs) -> Bool { pull(clump, tugs) <= cohesion(clump, tugs) }

// Leaves a clump whole if it can hold the pull on it, and otherwise tears it until every piece can.
pub fn split(take clump: Clump, tugs: Tugs) -> List<Clump> {
  spec is_too_much = pull(old clump, tugs) > cohesion(old clump, tugs)
  claim if is_too_much { result.size >= 2 } else { result == [old clump] }
  claim every piece in result { coheres(piece, tugs) }
  claim every hair: HairId { times_among(result, hair) == times_in(old clump, hair) }

  if coheres(clump, tugs) { return [clump] }
  (first, second) = tear(clump, tugs)
  split(first, tugs) + split(second, tugs)
}

// Tears a clump in two, in the direction that it's pulled hardest.
fn tear(take clump: Clump, tugs: Tugs) -> (Clump, Clump) {
  require clump.size >= 2
  claim result.0.size > 0 and result.1.size > 0
  claim result.0.size + result.1.size == old clump.size
  claim every hair: HairId {
    times_in(result.0, hair) + times_in(result.1, hair) == times_in(old clump, hair)
  }

  is_sideways = span(clump.map(hair => tugs[hair].across)) == pull(clump, tugs)
  clump.sort_by(hair => tugs[hair].place(is_sideways))
  rest = clump.split_off(widest_gap(clump.map(hair => tugs[hair].place(is_sideways))))
  (clump, rest)
}

fn Tug.place(self, is_sideways: Bool) -> Place {
  if is_sideways { @across } else { @along }
}

// Finds the widest gap in the middle half of some sorted places, and returns how many are before
// it.
fn widest_gap(places: [Place]) -> Int {
  require places.size >= 2
  claim 0 < result < places.size

  margin = places.size / 4
  var best = margin + 1
  for at in margin + 1..places.size - margin {
    if places[at] - places[at - 1] > places[best] - places[best - 1] { best = at }
  }

  best
}

// Joins each clump to the one before it, if together they'd cohere with some to spare.
fn join(clumps: [Clump], tugs: Tugs) -> List<Clump> {
  proved require every clump in clumps { coheres(clump, tugs) }
  claim every hair: HairId { times_among(result, hair) == times_among(clumps, hair) }
  claim every clump in result { coheres(clump, tugs) }
  claim every clump in clumps { is_whole_among(result, clump) }

  var joined = List<Clump>()
  for at, clump in clumps {
    invariant every hair: HairId { times_among(joined, hair) == times_among(clumps[..at], hair) }
    invariant every earlier in joined { coheres(earlier, tugs) }
    invariant every done in clumps[..at] { is_whole_among(joined, done) }

    if joined.last() is some(previous) and coheres_easily(previous + clump, tugs) {
      joined[joined.size - 1].extend(clump)
    } else {
      joined.push(clump)
    }
  }

  joined
}

fn coheres_easily(clump: [HairId], tugs: Tugs) -> Bool {
  pull(clump, tugs) * 100 <= cohesion(clump, tugs) * joining_percent
}

pub type Clumps { pub readonly all: List<Clump> }
  // Every hair is in exactly one clump.
  claim every hair: HairId { times_among(@all, hair) == 1 }

// All the hairs in one clump, as they come out of a dish.
pub fn Clumps.gathered() -> Clumps {
  var clump = List<HairId>()
  for hair in 0..hair_count { clump.push(hair) }
  Clumps { all: [clump] }
}

// Splits the clumps that are pulled too hard, and joins neighbors that are wet enough.
pub fn Clumps.regroup(edit self, tugs: Tugs) {
  claim every clump in @all { coheres(clump, tugs) }

  // A clump that can hold its pull stays whole, though it may be joined to others.
  claim every clump in old @all {
    if coheres(clump, tugs) { is_whole_among(@all, clump) }
  }

  // Hairs that have no ink never cling to each other.
  claim every clump in @all {
    clump.size <= 1 or any hair in clump { tugs[hair].units > 0 }
  }

  var pieces = List<Clump>()
  for at, clump in @all {
    invariant every hair: HairId { times_among(pieces, hair) == times_among(@all[..at], hair) }
    invariant every done in @all[..at] {
      if coheres(done, tugs) { pieces.has(done) }
    }

    pieces.append(split(clump, tugs))
  }

  @all = join(pieces, tugs)
}
