// Turns a pointer's jerky reports into the smooth path of a hand, in short steps.
import math { tau }
import ./brush { Bend }
import ./curves { Point, curve, mix, ramp }
import ./hold { Hold }

// The longest step, in the sheet's pixels.
const step_length = 4.0

// Speeds are in the sheet's pixels a millisecond. At this one the hairs are fully spread.
const full_speed = 2.2

// A pointer that hasn't moved for this many milliseconds is resting, and isn't just between
// reports.
const resting_after = 50.0

// One report from the pointer. Only a pen has a pressure, which is from 0.0 to 1.0.
pub data Sample { at: Point, time: F64, pressure: F64? = none }

// Where the brush is, and how it's bent. It took `duration` milliseconds to get here from the last.
pub data Pose {
  at: Point,
  bend: Bend = Bend {},
  speed: F64 = 0.0,
  duration: F64 = 0.0,
  touch: F64 = 1.0,  // This falls to 0.0 as the brush leaves the paper.
}

pub type Stroke { radius: F64, pub readonly last: Sample, pub readonly pose: Pose }

// The brush lands on its point. `radius` is half its width when it's fully spread.
pub fn Stroke.new(first: Sample, radius: F64, hold: Hold) -> Stroke {
  Stroke { radius, last: first, pose: Pose { at: first.at, bend: Bend { angle: hold.angle() } } }
}

// Curves past the last report, to halfway between it and this one, which rounds off the corners.
pub fn Stroke.follow(edit self, sample: Sample, hold: Hold) -> List<Pose> {
  // Some mice report a thousand times a second, and each step costs as much however short it is.
  if (sample.at - @last.at).length() < step_length and sample.time - @last.time < 12.0 { return [] }

  (from, via, to) = (@pose.at, @last.at, @last.at.mix(sample.at, 0.5))
  duration = (sample.time - @last.time).clamp(0.5, 100.0)
  speed = (sample.at - @last.at).length() / duration
  steps = step_count((via - from).length() + (to - via).length())
  @last = Sample { ..sample, time: max(sample.time, @last.time) }

  List.filled_by(steps, step => {
    at = curve(from, via, to, F64(step + 1) / F64(steps))
    spread = spread_for(sample.pressure, @pose.speed, hold)
    @step_to(at, speed, duration / F64(steps), spread, hold.angle())
  })
}

// Lets time pass. A brush that rests on the paper sinks in and makes a blot.
pub fn Stroke.wait(edit self, now: F64, hold: Hold) -> List<Pose> {
  if now - @last.time < resting_after { return [] }
  @follow(Sample { ..@last, time: now }, hold)
}

// The hand keeps moving as it lifts, so a quick stroke tapers to a point.
pub fn Stroke.finish(self) -> List<Pose> {
  ahead = @last.at - @pose.at
  flick = ((@pose.speed - 0.2) * 40.0).clamp(0.0, @radius * 1.5)
  tail = ahead + (ahead.normalize() else @pose.bend.drag) * flick
  steps = step_count(tail.length())

  // A tap that was too quick to sink in still leaves a dot.
  spread = max(@pose.bend.spread, 0.15)
  List.filled_by(steps, step => Pose {
    at: @pose.at + tail * (F64(step + 1) / F64(steps)),
    bend: Bend { ..@pose.bend, spread: spread * (1.0 - 0.4 * F64(step) / F64(steps)) },
    touch: 1.0 - F64(step) / F64(steps),
    speed: @pose.speed,
    duration: 16.0 / F64(steps),
  })
}

fn step_count(length: F64) -> Int { (length / step_length).ceil().to_int_clamped(1, 1000) }

// A pen's pressure spreads the hairs, and its speed adds a little. Anything else starts from the
// hold's weight, and its speed does the rest.
fn spread_for(pressure: F64?, speed: F64, hold: Hold) -> F64 {
  share_of_full_speed = min(speed / full_speed, 1.0)
  if pressure is some(force) { return min(force + 0.15 * share_of_full_speed, 1.0) }
  mix(F64(hold.weight) / 100.0, 1.0, share_of_full_speed.sqrt())
}

// The hairs lag behind the hand, so speed, spread, drag and angle ease toward their new values.
fn Stroke.step_to(
  edit self,
  at: Point,
  speed: F64,
  duration: F64,
  spread: F64,
  angle: F64,
) -> Pose {
  moved = at - @pose.at
  travel = moved.length() / @radius
  @pose = Pose {
    at,
    bend: Bend {
      spread: mix(@pose.bend.spread, spread, eased(travel * 1.5 + duration / 140.0)),
      drag: @pose.bend.drag.mix(moved.normalize_or_zero(), eased(travel * 1.6)),
      angle: swung(@pose.bend.angle, angle, eased(duration / 50.0)),
    },
    speed: mix(@pose.speed, speed, eased(duration / 45.0)),
    duration,
  }

  @pose
}

// Goes a share of the way from one angle to another, the short way round.
fn swung(from: F64, to: F64, share: F64) -> F64 {
  from + (to - from - ((to - from) / tau).round() * tau) * share
}

fn eased(amount: F64) -> F64 { 1.0 - (-amount).exp() }

// How much the speed makes the hairs skim over the grain, from 0.0 to 1.0.
pub fn Pose.skim(self) -> F64 { ramp(0.3, full_speed * 1.3, @speed) }
