// Small pieces of arithmetic that the brush, the paper and the pictures share.
import vectors { Vec2, vec2 }

pub type Point = Vec2<F64>

pub fn mix(from: F64, to: F64, share: F64) -> F64 { from + (to - from) * share }

// Rises smoothly from 0.0, at `low` or below, to 1.0, at `high` or above.
pub fn ramp(low: F64, high: F64, value: F64) -> F64 {
  share = ((value - low) / (high - low)).clamp(0.0, 1.0)
  share * share * (3.0 - 2.0 * share)
}

// Turns a point about the origin, by radians. That's clockwise on the paper, where y runs downward.
pub fn turned(point: Point, angle: F64) -> Point { point.rotate(vec2(angle.cos(), angle.sin())) }

// A point on the curve that leaves `from` toward `via`, and turns to arrive at `to`.
pub fn curve(from: Point, via: Point, to: Point, share: F64) -> Point {
  from.mix(via, share).mix(via.mix(to, share), share)
}

expect [ramp(2.0, 4.0, 1.0), ramp(2.0, 4.0, 3.0), ramp(2.0, 4.0, 9.0)] == [0.0, 0.5, 1.0]
