// A storm for the page to paint by itself, as the acts of a painter with a pen. Each seed gives a
// different one. Places here are shares of the sheet's width and height.
import math { pi, tau }
import random { Rng }
import vectors { vec2 }
import ./brush { Care }
import ./curves { Point, curve, mix }
import ./hold { Hold }
import ./recipes { Dish, Recipe }
import ./stroke { Sample }
import ./studio { Act }

// The milliseconds between one report from the pen and the next.
const report_gap = 8.0

pub table Stage | caption: Str {
  sky           | "A full brush of pale ink wets the sky."
  clouds        | "Its underside is touched in black, so each cloud gets a dark belly."
  rain          | "A shallow dip runs dry, and the rain fades before it reaches the ground."
  shore         | "A half-dry brush catches only the paper's bumps."
  details       | "A light touch uses only the longest hairs."
}

// The rain is painted with a flat brush, which is turned to lie across its slant.
pub fn Stage.hold(self) -> Hold {
  if self == :rain { Hold { shape: :flat, turn: 15 } } else { Hold {} }
}

// An act, and how many milliseconds after the start it happens.
pub data Cue { time: F64, stage: Stage, act: Act }

type Painter { size: Point, rng: Rng, cues: List<Cue> = [], time: F64 = 0.0, stage: Stage = :sky }

pub fn plan(seed: Int, size: Point) -> List<Cue> {
  var painter = Painter { size, rng: random.new(seed) }
  painter.paint_sky()
  painter.paint_clouds()
  painter.paint_rain()
  painter.paint_shore()
  painter.paint_details()
  painter.cues
}

fn Painter.paint_sky(edit self) {
  for (y, end) in [(0.04, 0.98), (0.19, 0.9)] {
    @load([:wipe, :dip(100, 1)])
    @sweep(vec2(-0.12, y + 0.04), vec2(0.4, y + @about(0.05)), vec2(end, y), 130.0, 450.0)
  }

  for (x, y, width) in [(0.42, 0.15, 0.45), (-0.04, 0.17, 0.5)] {
    @load([:wipe, :dip(100, Dish.pale.strength)])
    @billow(vec2(x, y + @about(0.02)), width, 0.05)
  }
}

fn Painter.paint_clouds(edit self) {
  @stage = :clouds
  for (x, y, width) in [(0.22, 0.18, 0.5), (-0.1, 0.28, 0.6), (0.25, 0.29, 0.62)] {
    @load(Recipe.cloud.steps())
    @billow(vec2(x + @about(0.02), y + @about(0.01)), width, 0.014)
  }
}

// Rolls the brush along in loops of this height, pressing hardest in the middle.
fn Painter.billow(edit self, start: Point, width: F64, height: F64) {
  (turns, phase) = (3.4 + @about(0.7), @about(pi))
  @stroke(95.0, 1000.0, done => {
    (angle, swell) = (phase + done * done * 2.0 + done * turns * tau, (done * pi).sin())
    roll = vec2(angle.cos() * 0.6, angle.sin()) * height
    (start + vec2(width * done, -0.03 * done) + roll, 0.95 * max(swell, 0.0).pow(0.7))
  })
}

fn Painter.paint_rain(edit self) {
  @stage = :rain
  for column in [7, 5, 6, 3, 8, 4, 1, 2, 0] {
    @load([:wipe, :dip(41 + @rng.below(9), 7)])
    top = vec2(0.14 + 0.07 * F64(column) + @about(0.012), 0.3)
    fall = vec2(-0.11 + @about(0.015), 0.38)
    @stroke(62.0 + @about(12.0), 260.0, done => {
      (curve(top, top + vec2(-0.02, fall.y / 2.0), top + fall, done), 0.9)
    })
  }
}

fn Painter.paint_shore(edit self) {
  @stage = :shore
  @load([:wipe, :dip(90, 2), :touch(:top)])
  @ridge(vec2(1.06, 0.74), 0.46, 0.06, 46.0)
  @load([:wipe, :dip(60, Dish.black.strength)])
  @sweep(vec2(1.04, 0.835), vec2(0.7, 0.82), vec2(0.1, 0.84), 15.0, 500.0)
  for (x, y) in [(0.9, 0.9), (0.62, 0.955)] {
    @load([:wipe, :dip(36, Dish.gray.strength)])
    @sweep(vec2(x, y), vec2(x - 0.25, y - 0.005), vec2(x - 0.55, y), 26.0, 300.0)
  }
}

// Hills of this height, which sink toward the left.
fn Painter.ridge(edit self, start: Point, width: F64, height: F64, radius: F64) {
  peaks = 2.3 + @about(0.3)
  @stroke(radius, 700.0, done => {
    rise = (done * peaks * pi).sin().powi(2) * height * (1.0 - 0.7 * done)
    (start + vec2(-width * done, 0.065 * done - rise), 0.95 * (1.0 - done * done))
  })
}

// A boat that's making for the shore, and birds that fly ahead of the storm.
fn Painter.paint_details(edit self) {
  @stage = :details
  @load([:wipe, :dip(66, Dish.black.strength)])
  boat = vec2(0.3 + @about(0.05), 0.885)
  @twig(boat, vec2(55.0, 26.0), vec2(130.0, -6.0), 9.0)
  @twig(boat + vec2(44.0, 6.0).over(@size), vec2(0.0, -12.0), vec2(7.0, -24.0), 10.0)
  @twig(boat + vec2(36.0, -17.0).over(@size), vec2(16.0, -16.0), vec2(30.0, -2.0), 4.5)
  @twig(boat + vec2(22.0, 30.0).over(@size), vec2(28.0, -45.0), vec2(62.0, -92.0), 1.6)

  for bird in 0..3 {
    body = vec2(0.83 + 0.04 * F64(bird), 0.47 + @about(0.05))
    for wing in [-1.0, 1.0] {
      @twig(body, vec2(5.0 * wing, -9.0), vec2(15.0 * wing, -7.0 + @about(4.0)), 2.4)
    }
  }
}

// A short stroke that thins toward its end. `via` and `to` are in pixels from its start.
fn Painter.twig(edit self, from: Point, via: Point, to: Point, radius: F64) {
  (bend, end) = (from + via.over(@size), from + to.over(@size))
  @stroke(
    radius,
    60.0 + to.length() * 2.5,
    done => (curve(from, bend, end, done), mix(0.8, 0.1, done)),
  )
}

fn Painter.sweep(edit self, from: Point, via: Point, to: Point, radius: F64, duration: F64) {
  @stroke(radius, duration, done => (curve(from, via, to, done), 0.55 + 0.35 * (done * pi).sin()))
}

// `path` gives the place and the pressure when a share of the stroke is done.
fn Painter.stroke(edit self, radius: F64, duration: F64, path: fn(F64) -> (Point, F64)) {
  reports = (duration / report_gap).to_int_clamped(1, 1000)
  for report in 0..=reports {
    (place, pressure) = path(F64(report) / F64(reports))
    sample = Sample { at: place.times(@size), time: @time, pressure }
    @act(if report == 0 { :press(sample, radius) } else { :move(sample) }, report_gap)
  }

  @act(:lift, 60.0)
}

fn Painter.load(edit self, steps: [Care]) {
  for care in steps {
    @act(:care(care), if care == :wipe { 0.0 } else { 140.0 })
  }
}

fn Painter.act(edit self, act: Act, duration: F64) {
  @cues.push(Cue { time: @time, stage: @stage, act })
  @time += duration
}

// A random amount, up to this much either way.
fn Painter.about(edit self, most: F64) -> F64 { (@rng.float() * 2.0 - 1.0) * most }
