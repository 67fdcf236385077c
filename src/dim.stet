// Follows the dimmer features, which are all of a frame but its specks, from one accepted frame to
// the next. Each frame is a `Sighting` of them, which moves them on like this:
//
//   Sighting   `current` becomes                `earlier` becomes    `unseen`
//   same       one frame longer                 none                 0
//   earlier    `earlier`, one frame longer      none                 0
//   others     a new run, of this frame alone   what `current` was   one more
//   nothing    unknown                          what `current` was   one more
//   flash      as it was                        as it was            one more
//
// So no one frame makes them forgotten. A speck would then place the next, and the sample may have
// moved apart from it. But only a run with a mean of its own can become `earlier`, and it's dropped
// once `unseen` reaches `gone_frames`.

import ./alignment { Fit }
import ./geometry { Offset }
import ./mean { Mean }
import ./placement { Placement }
import ./specks { Frame }

// These are the combinations that occur:
//
//   `current`   `earlier`   What it means
//   unknown     none        There are no dimmer features to go by.
//   unknown     a run       They've just vanished, or have only been glimpsed in a flash.
//   1 frame     a run       Others have just replaced them, which may have been one odd frame.
//   any number  none        The same ones have been in each of that many rich frames.
pub type DimFeatures {
  current: Current,
  earlier: Run? = none,

  // How many accepted frames in a row have lacked the dimmer features that came before.
  unseen: Int = 0,

  // The variance of a pixel in the last rich frame, which is what a flash is told from.
  noise: F64,

  // Whether they've moved apart from the specks, which then can't place a frame until they're gone.
  pub readonly have_left_specks: Bool = false,
}
  claim @earlier is none or @current.frames() <= 1

// The dimmer features of the last frames. The count of those frames runs on across stacks, or a
// speck could hide a change of view early in each of them.
type Current =
  // The last frame had too few to go by.
  | unknown
  // They've been in this many frames with no speck, so the mean of whole frames is theirs too.
  | in_whole(Int)
  // A speck has come, so they have a mean of their own.
  | apart(Run)

// Some rich frames in a row that had the same dimmer features.
type Run {
  mean: Mean,
  frames: Int,

  // Whether the mean is only to place the next rich frame, which then begins a better one. It's of
  // a flash, or of an earlier stack, whose view the sample will soon have left.
  is_stopgap: Bool = false,
}

// What an accepted frame shows of the dimmer features.
type Sighting =
  // It has the current ones, or it has no speck and is all dimmer features.
  | same
  // The earlier ones are back.
  | earlier
  // It's rich, but a speck had to place it.
  | others
  // It has too few to go by.
  | nothing
  // It has too few to go by, but is so noisy that they may only be hidden.
  | flash

// Dimmer features that have been steady for this many frames are the view, and aren't just
// blinking.
const held_frames = 5

// A bad frame or a flash only hides them briefly. After this many frames they're gone, or they're
// new in every frame, and it would waste time to look for earlier ones or for twins.
const gone_frames = 5

// A flash multiplies the variance by more than this.
const flash_noise = 2.0

// Begins with the first frame of a view.
pub fn DimFeatures.new(frame: Frame) -> DimFeatures {
  noise = frame.noise()
  if frame.is_rich() { return DimFeatures { current: Current.of(frame, 1), noise } }

  // It may be a flash, whose dimmer features can still place the next frame.
  earlier = frame.without_specks.map(rest => {
    Run { mean: Mean.new(rest, Offset {}), frames: 0, is_stopgap: true }
  })

  DimFeatures { current: :unknown, earlier, noise }
}

// Returns whether they can say anything about a frame that the whole of it wouldn't.
pub fn DimFeatures.can_judge(self, frame: Frame) -> Bool {
  @current is not :unknown and @involves_specks(frame)
}

fn DimFeatures.involves_specks(self, frame: Frame) -> Bool {
  @current is :apart(_) or frame.has_specks()
}

pub fn DimFeatures.have_held(self) -> Bool {
  max(@current.frames(), @earlier?.frames else 0) >= held_frames
}

pub fn DimFeatures.are_gone(self) -> Bool { @unseen >= gone_frames }

// Returns the mean of the current ones. Here and below, `whole` is the mean of whole frames.
pub fn DimFeatures.mean(self, whole: Mean) -> read Mean {
  if @current is :apart(run) { run.mean } else { whole }
}

pub fn DimFeatures.earlier_mean(self) -> read Mean? {
  if @earlier is some(run) { run.mean } else { none }
}

// Takes in a frame that's added to the stack.
pub fn DimFeatures.add(edit self, frame: Frame, placement: Placement, whole: Mean) {
  sighting = @sighting_in(frame, placement)
  @follow(sighting, frame, placement.fit, whole)
  if sighting is (:same | :earlier) and edit @current is :apart(run) {
    run.blend_in(frame, placement.fit)
  }
}

// Takes in a frame that suits the stack, and is to be the first of the next.
pub fn DimFeatures.start_again(edit self, frame: Frame, placement: Placement, whole: Mean) {
  @follow(@sighting_in(frame, placement), frame, placement.fit, whole)
  start = placement.fit.offset
  if edit @earlier is some(run) { run.carry_over(start) }
  if frame.is_rich() {
    @current = Current.of(frame, @current.frames())
  } else if edit @current is :apart(run) {
    run.carry_over(start)
  }
}

fn DimFeatures.sighting_in(self, frame: Frame, placement: Placement) -> Sighting {
  if not frame.is_rich() {
    // Glare that lasts is no flash. Nor is fading, in which the brightest features pass for specks,
    // and what's left would seem another view.
    is_flash = frame.noise() > flash_noise * @noise and @unseen + 1 < gone_frames
    return if is_flash { :flash } else { :nothing }
  }

  match placement.by {
    :whole => if @involves_specks(frame) { :others } else { :same }
    :dim => :same
    :earlier => :earlier
  }
}

// Makes the move that the table at the top of this file gives.
fn DimFeatures.follow(edit self, sighting: Sighting, frame: Frame, fit: Fit, whole: Mean) {
  if sighting is :earlier and @earlier.take() is some(run) {
    @current = :apart(run)
  } else if frame.has_specks() and @current is :in_whole(frames) {
    @current = :apart(Run { mean: whole, frames })
  }

  match sighting {
    :same | :earlier => {
      if @involves_specks(frame) and not @have_left_specks {
        @have_left_specks = whole.disputes(frame.whole.pyramid, fit)
      }

      (@earlier, @unseen, @noise) = (none, 0, frame.noise())
      @current.lengthen()
    }
    :others => {
      // Where there were none, these replace nothing.
      @unseen = if @current is :unknown { 0 } else { @unseen + 1 }
      @set_aside()
      @current = :apart(Run { mean: Mean.new(frame.dim(), fit.offset), frames: 1 })
      @noise = frame.noise()
    }
    :nothing => {
      @unseen += 1
      @set_aside()
    }
    :flash => @unseen += 1
  }
}

// Keeps the current features in case they come back, if they have a mean of their own.
fn DimFeatures.set_aside(edit self) {
  if take replace(edit @current, :unknown) is :apart(run) { @earlier = run }
  if @are_gone() { (@earlier, @have_left_specks) = (none, false) }
}

// Returns the features of a rich frame that starts a stack, and is the last of `frames` in a row.
fn Current.of(frame: Frame, frames: Int) -> Current {
  rest = frame.without_specks else return :in_whole(frames)
  :apart(Run { mean: Mean.new(rest, Offset {}), frames })
}

fn Current.frames(self) -> Int {
  match self {
    :unknown => 0
    :in_whole(frames) => frames
    :apart(run) => run.frames
  }
}

fn Current.lengthen(edit self) {
  if edit self is :apart(run) { run.frames += 1 } else { self = :in_whole(@frames() + 1) }
}

fn Run.blend_in(edit self, frame: Frame, fit: Fit) {
  if @is_stopgap {
    (@mean, @is_stopgap) = (Mean.new(frame.dim(), fit.offset), false)
  } else {
    @mean.add(frame.dim().plane, fit)
  }
}

// Keeps it for a new stack, which begins at `start` in the old one.
fn Run.carry_over(edit self, start: Offset) {
  @mean.count_from(start)
  @is_stopgap = true
}
