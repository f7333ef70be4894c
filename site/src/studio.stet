// Everything on the painter's table, and all that can be done with it. It knows nothing of the
// page.
import ./brush { Brush, Side }
import ./ink { Percent }
import ./picture { Picture }
import ./sheet { Sheet }
import ./stroke { Pose, Sample, Stroke }
import ./trail { Trail }

// The milliseconds in one tick of the water in the paper.
const tick_length = 16.0

// Something that's done to the brush between strokes.
pub type Care = dip(depth: Percent, strength: Percent) | touch(Side) | blot | wipe

pub type Act = care(Care) | press(Sample, radius: F64) | move(Sample) | lift

type Hand { stroke: Stroke, trail: Trail }

pub type Studio {
  pub readonly brush: Brush = Brush.dry(),
  pub readonly sheet: Sheet,
  hand: Hand? = none,
  bled_until: F64 = 0.0,
}

pub fn Studio.new(picture: Picture) -> Studio { Studio { sheet: Sheet(picture) } }

pub fn Studio.is_painting(self) -> Bool { @hand is not none }

// Whether anything would change if it were left alone.
pub fn Studio.is_busy(self) -> Bool { @is_painting() or @sheet.is_wet() }

// Anything but a move ends the stroke that's under way.
pub fn Studio.apply(edit self, act: Act) {
  if act is not :move(_) { @lift() }
  match act {
    :care(care) => @care_for_brush(care)
    :press(sample, radius) => @press(sample, radius)
    :move(sample) => @paint((edit stroke) => stroke.follow(sample))
    :lift => {}
  }
}

// Lets a frame pass, and returns the tiles of the picture that have changed.
pub fn Studio.advance(edit self, now: F64) -> List<Int> {
  @paint((edit stroke) => stroke.wait(now))

  // After a long gap, as in a hidden tab, the water carries on from where it was.
  @bled_until = max(@bled_until, now - 3.0 * tick_length)
  while @bled_until + tick_length <= now {
    @sheet.bleed()
    @bled_until += tick_length
  }

  @sheet.develop()
}

fn Studio.care_for_brush(edit self, care: Care) {
  match care {
    :dip(depth, strength) => @brush.dip(depth, strength)
    :touch(side) => @brush.touch_side(side)
    :blot => @brush.blot()
    :wipe => @brush = Brush.dry()
  }
}

fn Studio.press(edit self, sample: Sample, radius: F64) {
  @hand = Hand { stroke: Stroke(sample, radius), trail: Trail(@brush, sample.at, radius) }
}

fn Studio.paint(edit self, next_poses: fn(edit Stroke) -> List<Pose>) {
  if edit @hand is some(hand) {
    for pose in next_poses(edit hand.stroke) { hand.trail.extend(pose, edit @brush, edit @sheet) }
  }
}

fn Studio.lift(edit self) {
  if not @is_painting() { return }
  @paint((edit stroke) => stroke.finish())
  @hand = none
  @brush.lift()
}
