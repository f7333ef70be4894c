// How far saving is behind the painter, and what the page has to say about that.
import ./picture { Picture }

// A change is `late` once its time is up, which only matters if it hasn't been kept by then.
pub type Outcome = saved | refused | late | outdated
pub type Warning = cant_keep | outdated

// Changes are numbered from 1. A picture has all the changes so far, so only the latest waits.
pub type Backlog {
  pub readonly changes: Int = 0,
  pub readonly warning: Warning? = none,
  last_kept: Int = 0,
  unkept: Picture? = none,
}
  // A picture is held just while it's unkept, and only then is there a warning that it can't be.
  claim @last_kept <= @changes and (@unkept is none) == (@last_kept == @changes)
  claim @warning != :cant_keep or @unkept is not none

pub fn Backlog.new() -> Backlog { Backlog {} }

pub fn Backlog.add(edit self, picture: Picture) {
  claim @changes == old @changes + 1 and @unkept == picture and @warning == old @warning

  @changes += 1
  @unkept = picture
}

// The picture to save now, if there is one.
pub fn Backlog.next(self) -> Picture? {
  claim if @warning == :outdated { result is none } else { result == @unkept }

  if @warning == :outdated { none } else { @unkept }
}

// Notes what has become of a change. Later ones may have been added meanwhile.
pub fn Backlog.record(edit self, change: Int, outcome: Outcome) {
  require change <= @changes

  // A tab that's out of date stays so, whatever else goes wrong.
  claim (@warning == :outdated) == (old @warning == :outdated or outcome == :outdated)

  // There's a warning for a change that's refused or late, unless it has been kept.
  claim if outcome is :refused | :late {
    (@warning is not none) == (change > @last_kept or old @warning is not none)
  }

  // Only a save counts as keeping, and only of the changes that were in its picture.
  claim @changes == old @changes
  claim @last_kept == old @last_kept or (outcome == :saved and @last_kept == change)

  // Nothing ends a warning, or lets go of the picture, but keeping the latest change.
  claim if outcome == :saved and change == @changes and old @warning != :outdated {
    @warning is none and @unkept is none
  } else {
    @unkept == old @unkept and (old @warning is none or @warning is not none)
  }

  if @warning == :outdated { return }
  match outcome {
    :saved => {
      @last_kept = max(@last_kept, change)
      if change == @changes {
        @unkept = none
        @warning = none
      }
    }
    :refused | :late => if change > @last_kept { @warning = :cant_keep }
    :outdated => @warning = :outdated
  }
}
