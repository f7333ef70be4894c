// How the brush is made. No two hairs are quite alike, and that's where its streaks come from.
import random
import vectors { vec2 }
import extra/perlin
import ./curves { Point }
import ./loads { HairId, hair_count }

// Turning by this angle from each root to the next packs them evenly, like a sunflower's seeds.
const golden_angle = 2.399963

// Only hairs whose roots are this close are ever tested for touching.
const neighbor_distance = 0.17

pub data Hair {
  root: Point,  // Where it's set in the handle, within a circle of radius 1.
  length: F64,  // The longest are in the middle, and are about 1.0.
  curl: Point,  // The way that it strays when it's dry.
  flow: F64,    // How freely it gives ink, where 1.0 is usual.
}

pub const hairs: List<Hair> = tie_hairs()
pub const neighbors: List<(HairId, HairId)> = find_neighbors()

fn tie_hairs() -> List<Hair> {
  var rng = random.new(11)
  List.filled_by(hair_count, index => {
    distance = ((F64(index) + 0.5) / F64(hair_count)).sqrt()
    angle = F64(index) * golden_angle
    root = vec2(angle.cos(), angle.sin()) * distance
    Hair {
      root,
      length: 1.0 - 0.36 * distance - 0.04 * rng.float(),
      curl: vec2(lock(root, 1) + rng.normal() * 0.35, lock(root, 2) + rng.normal() * 0.35),
      flow: 1.0 + 0.4 * lock(root, 3) + 0.8 * (rng.float() - 0.5),
    }
  })
}

// Hairs that are near each other come from the same lock, so they vary together, from -1.0 to 1.0.
fn lock(root: Point, seed: u64) -> F64 {
  perlin.Noise { grid_spacing: 0.55, seed }.sample(root.x + 3.0, root.y + 3.0)
}

fn find_neighbors() -> List<(HairId, HairId)> {
  var pairs = List<(HairId, HairId)>()
  for a in 0..hair_count {
    for b in 0..a {
      if (hairs[a].root - hairs[b].root).length() < neighbor_distance { pairs.push((a, b)) }
    }
  }

  pairs
}

test "every hair has neighbors to share ink with" {
  for hair in 0..hair_count {
    expect neighbors.count(((a, b)) => a == hair or b == hair) >= 2
  }
}
