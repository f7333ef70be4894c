// How the brush is made. No two hairs are quite alike, and that's where its streaks come from.
import math { pi }
import random { Rng }
import vectors { vec2 }
import extra/perlin
import ./curves { Point, ramp }
import ./hold { Shape }
import ./loads { HairId, Tips, hair_count }
import ./stirring { are_linked }

// Turning by this angle from each root to the next packs them evenly, like a sunflower's seeds.
const golden_angle = 2.399963

// A flat brush's row reaches this far from its middle: along it, and to either side.
pub const row_reach = vec2(1.04, 0.15)

pub data Hair {
  root: Point,    // Where it's set in the handle, within a circle of radius 1.
  in_row: Point,  // Where its tip belongs when the brush is flat.
  length: F64,    // The longest are in the middle, and are about 1.0.
  curl: Point,    // The way that it strays when it's dry, in a brush that's made no stroke yet.
  flow: F64,      // How freely it gives ink, where 1.0 is usual.
}

pub fn Hair.seat(self, shape: Shape) -> Point {
  if shape == :flat { @in_row } else { @root }
}

pub const hairs: List<Hair> = tie_hairs()

// Only hairs whose seats are this close are ever tested for touching. A row is more crowded.
const round_neighbors: List<(HairId, HairId)> = find_neighbors(:round, 0.17)
const flat_neighbors: List<(HairId, HairId)> = find_neighbors(:flat, 0.1)

pub fn neighbors(shape: Shape) -> [(HairId, HairId)] {
  if shape == :flat { flat_neighbors } else { round_neighbors }
}

// A saucer rolls the hairs of either shape into a snug, round bundle. There each tip touches its
// neighbors', whether it's wet or dry, and whatever clump it was in.
pub const bundle = Bundle { pairs: round_neighbors, tips: hairs.map(hair => hair.root * 0.25) }

pub data Bundle { pairs: List<(HairId, HairId)>, tips: Tips } where are_linked(pairs, tips)

fn tie_hairs() -> List<Hair> {
  var rng = random.new(11)
  List.filled_by(hair_count, index => {
    distance = ((F64(index) + 0.5) / F64(hair_count)).sqrt()
    angle = F64(index) * golden_angle
    root = vec2(angle.cos(), angle.sin()) * distance
    Hair {
      root,
      in_row: pinched(angle, distance),
      length: 1.0 - 0.36 * distance - 0.04 * rng.float(),
      curl: curl_at(root, 1, edit rng),
      flow: 1.0 + 0.4 * lock(root, 3) + 0.8 * (rng.float() - 0.5),
    }
  })
}

// Pinching opens the bundle like a fan. Each hair stays on its own side, and the long ones from the
// middle line up from end to end, so that even a light touch marks the whole row.
fn pinched(angle: F64, distance: F64) -> Point {
  side = if angle.sin() < 0.0 { -1.0 } else { 1.0 }
  vec2(angle.cos().asin() / (pi / 2.0), side * distance * distance).times(row_reach)
}

// The way that the hairs have fallen, after so many strokes.
pub type Lie { strokes: Size, pub readonly curls: Tips }

pub fn Lie.first() -> Lie { Lie { strokes: 0, curls: hairs.map(hair => hair.curl) } }

pub fn Lie.next(self) -> Lie {
  strokes = @strokes + 1
  var rng = random.stream(11, strokes)
  curls = hairs.map(hair => {
    fresh = curl_at(hair.root, u64(2 * strokes + 2), edit rng)
    hair.curl.mix(fresh, freedom(hair.root.length()))
  })

  Lie { strokes, curls }
}

// How far a hair at this distance across a stroke slips sideways, which gathers the hairs in lanes.
// New curls alone now and then give much the same streaks by chance, so each lie has its lanes near
// the gaps of the last. A brush that's made no stroke has none.
pub fn Lie.slip(self, across: F64) -> F64 {
  if @strokes == 0 { return 0.0 }
  0.07 * freedom(across.abs()) * (across * 14.0 + F64(@strokes) * golden_angle).sin()
}

// The outermost hairs always fall the same way, so that the brush keeps its width.
fn freedom(distance: F64) -> F64 { 1.0 - ramp(0.65, 0.9, distance) }

fn curl_at(root: Point, seed: u64, edit rng: Rng) -> Point {
  vec2(lock(root, seed) + rng.normal() * 0.35, lock(root, seed + 1) + rng.normal() * 0.35)
}

// Hairs that are near each other come from the same lock, so they vary together, from -1.0 to 1.0.
fn lock(root: Point, seed: u64) -> F64 {
  perlin.Noise { grid_spacing: 0.55, seed }.sample(root.x + 3.0, root.y + 3.0)
}

fn find_neighbors(shape: Shape, distance: F64) -> List<(HairId, HairId)> {
  var pairs = List<(HairId, HairId)>()
  for a in 0..hair_count {
    for b in 0..a {
      if (hairs[a].seat(shape) - hairs[b].seat(shape)).length() < distance { pairs.push((a, b)) }
    }
  }

  pairs
}

test "every hair has neighbors to share ink with" (shape: Shape) {
  for hair in 0..hair_count {
    expect neighbors(shape).count(((a, b)) => a == hair or b == hair) >= 2
  }
}
