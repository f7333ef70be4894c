// How far saving is behind the painter, and what the page has to say about that.
import ./picture { Picture }

pub type Outcome = saved | refused | outdated
pub type Warning = cant_keep | outdated

// Changes are numbered from 1. Each picture has all the changes before it, so only the latest waits.
pub type Backlog {
  pub readonly changes: Int = 0,
  pub readonly warning: Warning? = none,
  last_kept: Int = 0,
  unkept: Picture? = none,
}
  // A picture is held for just as long as it hasn't been kept, and only then is there a warning.
  claim @last_kept <= @changes and (@unkept is none) == (@last_kept == @changes)
  claim @warning != :cant_keep or @unkept is not none

pub fn Backlog.new() -> Backlog { Backlog {} }

pub fn Backlog.add(edit self, picture: Picture) {
  claim @changes == old @changes + 1 and @unkept == picture and @warning == old @warning

  @changes += 1
  @unkept = picture
}

// The picture to save now, if there is one.
pub fn Backlog.next(self) -> Picture? {
  claim if @warning == :outdated { result is none } else { result == @unkept }

  if @warning == :outdated { none } else { @unkept }
}

// Notes how a try to save a change went. Later changes may have been added since it began.
pub fn Backlog.record(edit self, change: Int, outcome: Outcome) {
  require change <= @changes

  // A tab that's out of date stays so, whatever else goes wrong.
  claim (@warning == :outdated) == (old @warning == :outdated or outcome == :outdated)

  // A refusal brings a warning. Nothing ends one, or lets go of the picture, but keeping the latest.
  claim if outcome == :refused and change > old @last_kept { @warning is not none }
  claim if outcome == :saved and change == @changes and old @warning != :outdated {
    @warning is none and @unkept is none
  } else {
    @unkept == old @unkept and (old @warning is none or @warning is not none)
  }

  if @warning == :outdated { return }
  match outcome {
    :saved => {
      @last_kept = max(@last_kept, change)
      if change == @changes {
        @unkept = none
        @warning = none
      }
    }
    :refused => if change > @last_kept { @warning = :cant_keep }
    :outdated => @warning = :outdated
  }
}
