// Plays a storm on a studio, at the pace of the painter who planned it.
import vectors { vec2 }
import ./brush { Brush }
import ./storm { Cue, Stage }
import ./studio { Studio }

// A slow device plays the storm slowly, and doesn't try to catch up in one frame.
const longest_frame = 40.0

pub type Playback {
  pub readonly borrowed: Brush,  // The watcher's own brush, to hand back afterward.
  cues: List<Cue>,
  played: Size = 0,
  clock: F64 = 0.0,
  last_frame: F64? = none,
}

pub fn Playback.new(seed: Int, studio: Studio) -> Playback {
  size = vec2(F64(studio.sheet.picture.width()), F64(studio.sheet.picture.height()))
  Playback { borrowed: studio.brush, cues: storm.plan(seed, size) }
}

// This is none once the storm is finished.
pub fn Playback.stage(self) -> Stage? { @cues.get(@played)?.stage }

pub fn Playback.play(edit self, now: F64, edit studio: Studio) {
  @clock += min(now - (@last_frame else now), longest_frame)
  @last_frame = now
  while @cues.get(@played) is some(cue) and cue.time <= @clock {
    studio.apply(cue.act, cue.stage.hold())
    @played += 1
  }
}
