// Everything on the painter's table, and all that can be done with it. It knows nothing of the
// page.
import ./brush { Brush, Care }
import ./hold { Hold }
import ./picture { Picture }
import ./sheet { Sheet }
import ./stirring { is_stirred }
import ./stroke { Pose, Sample, Stroke }
import ./trail { Trail }

// The milliseconds in one tick of the water in the paper.
const tick_length = 16.0

pub type Act = care(Care) | press(Sample, radius: F64) | move(Sample) | rest(now: F64) | lift

type Hand { stroke: Stroke, trail: Trail }

pub type Studio {
  pub readonly brush: Brush,
  pub readonly sheet: Sheet,
  hand: Hand? = none,
  bled_until: F64 = 0.0,
}

pub fn Studio.new(picture: Picture, take brush: Brush) -> Studio {
  Studio { brush, sheet: Sheet(picture) }
}

pub fn Studio.swap_brush(edit self, take brush: Brush) { @brush = brush }

// Any stroke that's under way goes with the old sheet.
pub fn Studio.swap_sheet(edit self, picture: Picture) {
  @sheet = Sheet(picture)
  @hand = none
}

pub fn Studio.is_painting(self) -> Bool { @hand is not none }

// The studio keeps no hold, since the painter and a storm each have their own, and so each act has
// to be given one.
pub fn Studio.apply(edit self, act: Act, hold: Hold) {
  // Nothing that's done on the paper puts ink in the brush.
  claim act is :care(_) or @brush.loads.water() <= old @brush.loads.water()
  claim act is :care(_) or @brush.loads.soot() <= old @brush.loads.soot()

  // The brush takes up its hold as it lands, and that leaves every hair's ink as it was.
  claim if act is :press(_, _) {
    identical(@brush.loads, old @brush.loads) and @brush.shape == hold.shape
  }

  // Stirring evens the ink and keeps every unit of it. Like any care, it leaves the paper alone.
  claim if act is :care(:stir) { is_stirred(@brush.loads, old @brush.loads) }
  claim if act is :care(_) { identical(@sheet, old @sheet) }

  match act {
    :care(care) => {
      @brush.take_up(hold)
      @brush.care(care)
    }
    :press(sample, radius) => @press(sample, radius, hold)
    :move(sample) => @paint((edit stroke) => stroke.follow(sample, hold))
    :rest(now) => @paint((edit stroke) => stroke.wait(now, hold))
    :lift => @lift()
  }
}

// Lets the paper dry until now, and returns the tiles of the picture that have changed.
pub fn Studio.advance(edit self, now: F64) -> List<Int> {
  // After a long gap, as in a hidden tab, the water carries on from where it was.
  @bled_until = max(@bled_until, now - 2.0 * tick_length)
  while @bled_until + tick_length <= now {
    @sheet.bleed()
    @bled_until += tick_length
  }

  @sheet.develop()
}

// Lets the paper dry altogether, and returns the tiles of the picture that have changed.
pub fn Studio.dry_out(edit self) -> List<Int> {
  while not @sheet.is_dry() { @sheet.bleed() }
  @sheet.develop()
}

fn Studio.press(edit self, sample: Sample, radius: F64, hold: Hold) {
  @brush.take_up(hold)
  @hand = Hand { stroke: Stroke(sample, radius, hold), trail: Trail(@brush, sample.at, radius) }
}

fn Studio.paint(edit self, next_poses: fn(edit Stroke) -> List<Pose>) {
  if edit @hand is some(hand) {
    for pose in next_poses(edit hand.stroke) { hand.trail.extend(pose, edit @brush, edit @sheet) }
  }
}

// Ends any stroke. This alone needs no hold, since a stroke's tail goes on as the brush last lay.
pub fn Studio.lift(edit self) {
  claim @brush.loads.water() <= old @brush.loads.water()
  claim @brush.loads.soot() <= old @brush.loads.soot()

  if not @is_painting() { return }
  @paint((edit stroke) => stroke.finish())
  @hand = none
  @brush.lift()
  @brush.fall(@brush.lie.next())
}
