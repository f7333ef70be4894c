// A bundle of hairs, which can be dipped, blotted and bent against the paper.
import vectors { vec2 }
import ./clumps { Clumps, Place, Tug, Tugs, coheres, is_whole_among }
import ./creeping { after_creeping, amount_of, creep }
import ./curves { Point, mix, ramp, turned }
import ./hairs { Lie, bundle, hairs, neighbors, row_reach }
import ./hold { Hold, Shape }
import ./ink { Ink, Percent, Units, capacity }
import ./loads { HairId, Loads, Tips, hair_count }
import ./stirring { is_stirred }

// Hairs are thickest near the handle, so what they hold grows with depth to this power.
pub const belly = 1.4

// A lifted brush has come to rest after this many calls of `bend`.
const settling_steps = 10

pub table Side | label: Str | x: F64 | y: F64 {
  left         | "Left"     | -1.0   | 0.0
  top          | "Top"      | 0.0    | -1.0
  bottom       | "Bottom"   | 0.0    | 1.0
  right        | "Right"    | 1.0    | 0.0
}

// Something that's done to the brush between strokes.
pub type Care = dip(depth: Percent, strength: Percent) | touch(Side) | blot | wipe | stir

// What the hand is doing to the hairs. The default is a brush in the air.
pub data Bend {
  spread: F64 = 0.0,  // From 0.0, with only the point on the paper, to 1.0, fully splayed.
  drag: Point = vec2(0.0, 0.0),  // The way that it has been moving, with a length of up to 1.0.
  angle: F64 = 0.0,  // How far the handle is turned, in radians.
}

// The drag as the hairs feel it, since they turn with the handle.
fn Bend.own_drag(self) -> Point { turned(@drag, -@angle) }

pub type Brush {
  pub readonly loads: Loads,
  pub readonly clumps: Clumps,
  // These are as they lie on the paper, and all else turns with the handle.
  pub readonly tips: Tips,
  huddles: Tips,  // How far each tip has been drawn from its own place by its clump.
  pub readonly lie: Lie = Lie.first(),
  pub readonly shape: Shape = :round,
  pub readonly angle: F64 = 0.0,
}

pub fn Brush.dry() -> Brush {
  var brush = Brush {
    loads: Loads.dry(),
    clumps: Clumps.gathered(),
    tips: hairs.map(hair => hair.root),
    huddles: hairs.map(_ => vec2(0.0, 0.0)),
  }

  brush.lift()
  brush
}

// Takes the brush in a hold. Its hairs move, but no time passes for their ink to creep.
pub fn Brush.take_up(edit self, hold: Hold) {
  claim identical(@loads, old @loads) and @shape == hold.shape

  // A new shape judges each clump by where its hairs then belong, and a turn alone changes none.
  spec felt = tugs_on(Brush { ..old self, shape: hold.shape }, Bend { angle: old @angle })
  claim if old @shape == hold.shape {
    identical(@clumps, old @clumps)
  } else {
    every clump in @clumps.all { coheres(clump, felt) }
  }

  claim every clump in old @clumps.all {
    if coheres(clump, felt) { is_whole_among(@clumps.all, clump) }
  }

  if @shape != hold.shape {
    @shape = hold.shape
    @settle()
  }

  @tips = @tips.map(tip => turned(tip, hold.angle() - @angle))
  @angle = hold.angle()
}

// Lets the hairs fall another way.
pub fn Brush.fall(edit self, lie: Lie) {
  claim identical(@loads, old @loads)

  @lie = lie
  @settle()
}

// Where a hair is set in the handle, as that's now turned.
pub fn Brush.root(self, hair: HairId) -> Point { turned(hairs[hair].root, @angle) }

pub fn Brush.care(edit self, care: Care) {
  match care {
    :dip(depth, strength) => @dip(depth, strength)
    :touch(side) => @touch_side(side)
    :blot => @blot()
    :wipe => @wipe()
    :stir => @stir()
  }
}

// Lowers the brush into a dish, by a share of its length. A shallow dip reaches only the long
// hairs.
pub fn Brush.dip(edit self, depth: Percent, strength: Percent) {
  for id, hair in hairs {
    submerged = max(F64(depth) / 100.0 - (1.0 - hair.length), 0.0) / hair.length
    @loads.dip(id, units_of(submerged.pow(belly)), strength)
  }

  @clumps = Clumps.gathered()
  @lift()
}

// Lays one side of the brush, as it now lies on the paper, in black ink. The outermost hairs take
// the most.
pub fn Brush.touch_side(edit self, side: Side) {
  outward = turned(vec2(side.x, side.y), -@angle)
  edge = if @shape == :flat { row_reach.dot(outward.abs()) } else { 1.0 }
  for id, hair in hairs {
    nearness = ramp(0.1, 1.0, hair.seat(@shape).dot(outward) / edge)
    @loads.dip(id, units_of(nearness * max(@loads.inks[id].wetness() * 0.55, 0.12)), 100)
  }

  @lift()
}

// Presses the brush on a cloth, which takes half of what each hair has.
pub fn Brush.blot(edit self) {
  for id in 0..hair_count { _ = @loads.give(id, @loads.inks[id].units().ceil_div(2)) }
  @lift()
}

fn Brush.wipe(edit self) {
  @loads = Loads.dry()
  @clumps = Clumps.gathered()
  @settle()
}

// Works the brush round a clean saucer, until its ink is even.
fn Brush.stir(edit self) {
  claim is_stirred(@loads, old @loads)

  // Ink is shared just once, with the tips where the saucer has put them.
  claim stirring.stir.calls.size == 1
  claim before stirring.stir(tips: tips) { identical(tips, bundle.tips) }

  // The bundle comes out as one clump, which splits unless its stirred ink can hold it.
  claim every clump in @clumps.all {
    coheres(clump, tugs_on(Brush { ..old self, loads: @loads }, Bend { angle: old @angle }))
  }

  @tips = bundle.tips
  stirring.stir(edit @loads, bundle.pairs, @tips)
  @clumps = Clumps.gathered()
  @settle()
}

pub fn Brush.give(edit self, hair: HairId, wanted: Units) -> Ink { @loads.give(hair, wanted) }

// Lets the hairs spring back, as they do off the paper.
pub fn Brush.lift(edit self) {
  claim @loads.water() == old @loads.water() and @loads.soot() == old @loads.soot()

  for _ in 0..settling_steps { @bend(Bend { angle: @angle }) }
}

// Puts the hairs at rest all at once.
fn Brush.settle(edit self) { @flex(Bend { angle: @angle }, suppleness: 1.0) }

// Moves the hairs on by one moment. Clumps split and join, tips move, and ink creeps.
pub fn Brush.bend(edit self, bend: Bend) {
  // Each clump is judged by where its own hairs are aiming, and by their own ink.
  spec felt = tugs_on(old self, bend)
  claim every clump in @clumps.all { coheres(clump, felt) }
  claim every clump in old @clumps.all {
    if coheres(clump, felt) { is_whole_among(@clumps.all, clump) }
  }

  // Hairs that have no ink never cling to each other.
  claim every clump in @clumps.all {
    clump.size <= 1 or any id in clump { (old @loads.inks)[id].units() > 0 }
  }

  // Ink moves only by creeping between tips that touch, in the places where they've ended up.
  claim @loads.water() == old @loads.water() and @loads.soot() == old @loads.soot()
  claim every id: HairId {
    amount_of(@loads.inks[id]) == after_creeping(old @loads.inks, neighbors(@shape), @tips, id)
  }

  // The paper's friction makes a clump part slowly, over the length of a few brush widths.
  @flex(bend, suppleness: mix(0.4, 0.05, ramp(0.0, 0.4, bend.spread)))
  creep(edit @loads, neighbors(@shape), @tips)
}

// Regroups the clumps, and moves the tips. Those go a share of the way to where their clumps would
// have them.
fn Brush.flex(edit self, bend: Bend, suppleness: F64) {
  spec felt = tugs_on(old self, bend)
  claim every clump in @clumps.all { coheres(clump, felt) }
  claim every clump in old @clumps.all {
    if coheres(clump, felt) { is_whole_among(@clumps.all, clump) }
  }

  claim every clump in @clumps.all {
    clump.size <= 1 or any id in clump { @loads.inks[id].units() > 0 }
  }

  claim identical(@loads, old @loads) and @shape == old @shape

  (drag, facing) = (bend.own_drag(), turned(vec2(1.0, 0.0), bend.angle))
  aims = List.filled_by(hair_count, id => @aim(id, bend.spread, drag))
  tugs = @tugs(aims, drag)
  prove tugs == tugs_on(self, bend)
  @clumps.regroup(tugs)

  for clump in @clumps.all {
    var middle = vec2(0.0, 0.0)
    for id in clump { middle += aims[id] / F64(clump.size) }
    closeness = cling(clumps.pull(clump, tugs), @shape, bend)
    for id in clump {
      @huddles[id] = @huddles[id].mix((middle - aims[id]) * closeness, suppleness)
      @tips[id] = (aims[id] + @huddles[id]).rotate(facing)
    }
  }

  @angle = bend.angle
}

// Where a hair's tip would go by itself. Dragging flattens the bundle into a fan, which trails.
// Pinched hairs keep to their row, however they're pressed or dragged.
fn Brush.aim(self, id: HairId, spread: F64, drag: Point) -> Point {
  (hair, curl) = (hairs[id], @lie.curls[id])
  if @shape == :flat { return hair.in_row + curl.times(vec2(0.06, 0.02)) }
  splayed = hair.root * mix(0.25, 1.0, spread) + curl * mix(0.06, 0.17, spread)
  trailing = 0.6 * splayed.dot(drag) + 0.5 * spread * (hair.length - 0.7)

  // Wet hairs stick where they are, so a wash stays smooth.
  looseness = spread * (1.0 - ramp(0.35, 0.6, @loads.inks[id].wetness()))
  slip = looseness * @lie.slip(drag.cross(hair.root + curl * 0.17))
  splayed - drag * trailing + drag.perpendicular() * slip
}

// How far a clump's hairs are drawn toward its middle. The paper flattens a wide one out, and so
// does a pinch.
fn cling(width: Int, shape: Shape, bend: Bend) -> F64 {
  pressed = min(150.0 / F64(width + 1), 0.8)
  if shape == :flat { pressed } else { mix(0.8, pressed, ramp(0.0, 0.4, bend.spread)) }
}

fn Brush.tugs(self, aims: [Point], drag: Point) -> Tugs {
  heading = drag.normalize() else vec2(0.0, 1.0)
  List.filled_by(hair_count, id => Tug {
    across: place_of(aims[id].cross(heading)),
    along: place_of(aims[id].dot(heading)),
    units: @loads.inks[id].units(),
  })
}

// What each hair feels: where it's aiming, across the stroke and along it, and its own wetness.
spec fn tugs_on(brush: Brush, bend: Bend) -> Tugs {
  claim result.size == hair_count

  drag = bend.own_drag()
  heading = drag.normalize() else vec2(0.0, 1.0)
  List.filled_by(hair_count, id => Tug {
    across: place_of(brush.aim(id, bend.spread, drag).cross(heading)),
    along: place_of(brush.aim(id, bend.spread, drag).dot(heading)),
    units: brush.loads.inks[id].units(),
  })
}

fn place_of(distance: F64) -> Place { (distance * 1000.0).to_int_clamped(-10_000, 10_000) }

// A share of what one hair can hold.
pub fn units_of(share: F64) -> Units { (share * F64(capacity)).round().to_int_clamped(0, capacity) }
