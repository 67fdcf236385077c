// Aligns noisy microscope frames as they arrive, and averages them into sharp pictures.

pub module

import ./src/alignment
import ./src/calibration
import ./src/calibrator
import ./src/cleaning
import ./src/dropped
import ./src/geometry
import ./src/specks { Frame }
import ./src/stack { Exposure, Stack }
import ./src/stuck { Repairs }
import ./src/tracker { Tracker }

pub type Side = geometry.Side
pub type Pixel = geometry.Pixel
pub type WrongSize = geometry.WrongSize
pub type Shift = geometry.Shift
pub type Outcome = tracker.Outcome
pub type Rejection = alignment.Rejection
pub type Picture = stack.Picture
pub type DriftPoint = stack.DriftPoint
pub type Calibrator = calibrator.Calibrator
pub type Calibration = calibration.Calibration
pub type BadCalibration = calibration.BadCalibration

export const default_max_step = 4
export const default_settle_frames = 3
export const default_frames_per_picture = 0
export const default_hot_margin = calibrator.default_hot_margin

pub data Settings {
  // The size of every frame, from 64 to 65,535 pixels each way.
  width: Int,
  height: Int,

  // How many pixels the sample may creep between frames, along x or y. More is a jolt. At least 1.
  max_step: Int = default_max_step,

  // How many frames in a row must agree on a new view or position to be believed. At least 2.
  settle_frames: Int = default_settle_frames,

  // How many accepted frames finish a picture, from 1 to 65,535. With 0 there's no limit.
  frames_per_picture: Int = default_frames_per_picture,
}

// Frames are numbered from 0, in the order they were pushed.
pub data RejectedFrame { frame: Int, reason: Rejection }

pub type BadSettings =
  | frame_size
  | max_step
  | settle_frames
  | stuck_pixel_outside_frame
  // The calibration is for frames of another width or height.
  | calibration_size
  | frames_per_picture

pub type Stacker {
  repairs: Repairs,
  tracker: Tracker,
  frames_per_picture: Int,

  // It's empty until a frame has been accepted, and again after one has filled it.
  stack: Stack,
  finished: List<Picture> = [],
  rejections: List<RejectedFrame> = [],
  frames: Size = 0,

  // The pictures that have been taken, oldest first.
  handed_over: ProofOnly<List<Picture>> = proof_only([]),
}
  claim @repairs.works == @stack.works
  claim if @stack.calibration is some(known) { known.dark.size == @stack.works.size }
  claim @stack.exposures.size == @stack.drift.size
  claim @tracker.position() == @last_accepted()?.shift

  // No picture is empty, or has more frames than were set.
  claim @frames_per_picture == 0 or @stack.drift.size < @frames_per_picture
  claim every picture in @ended() {
    picture.drift.size >= 1
      and (@frames_per_picture == 0 or picture.drift.size <= @frames_per_picture)
  }

  // Each frame is in exactly one picture, counting those that were taken, or else was rejected.
  claim every frame: Int {
    @ended().sum(picture => times_in(picture.drift, frame))
        + times_in(@stack.drift, frame)
        + @rejections.count(rejected => rejected.frame == frame)
      == Int(0 <= frame < @frames)
  }

  claim every method except [push] {
    identical(self, Stacker { ..old self, finished: @finished, handed_over: @handed_over })
  }

// Returns the picture of every stack that has ended, whether or not it has been taken.
spec fn Stacker.ended(self) -> [Picture] { @handed_over + @finished }

spec fn times_in(drift: [DriftPoint], frame: Int) -> Int {
  drift.count(point => point.frame == frame)
}

spec fn Stacker.last_accepted(self) -> DriftPoint? {
  @stack.drift.last() else (try @ended().last()).drift.last()
}

// Says that these frames are the stack, or if they fill it, the newest finished picture. `earlier`
// is all the other finished ones.
spec fn Stacker.has_stacked(
  self,
  exposures: [Exposure],
  drift: [DriftPoint],
  earlier: [Picture],
) -> Bool {
  if drift.size == @frames_per_picture {
    @stack.drift.is_empty()
      and @finished.last() is some(picture)
      and @stack.would_give(exposures, drift, picture)
      and identical(@finished, earlier + [picture])
  } else {
    @stack.exposures == exposures and @stack.drift == drift and identical(@finished, earlier)
  }
}

spec fn can_stack(settings: Settings, stuck: [Pixel]) -> Bool {
  64 <= settings.width <= 65_535
    and 64 <= settings.height <= 65_535
    and 1 <= settings.max_step <= 65_535
    and settings.settle_frames >= 2
    and 0 <= settings.frames_per_picture <= 65_535
    and stuck.all(pixel => 0 <= pixel.x < settings.width and 0 <= pixel.y < settings.height)
}

spec fn Stacker.is_new(self, settings: Settings) -> Bool {
  @stack.exposures.size == 0
    and @stack.drift.is_empty()
    and @stack.width == settings.width
    and @stack.height == settings.height
    and @ended().size == 0
    and @rejections.is_empty()
    and @frames == 0
    and @frames_per_picture == settings.frames_per_picture
    and @tracker.max_step == settings.max_step
    and @tracker.settle_frames == settings.settle_frames
    and @tracker.misfits.size == 0
}

// Makes a stacker for one camera. `stuck` lists the pixels that are known not to work, if any.
export fn Stacker.new(settings: Settings, stuck: [Pixel]) -> Stacker fails BadSettings {
  claim succeeds == can_stack(settings, stuck)
  claim if succeeds { result.is_new(settings) and result.stack.calibration is none }

  // Only the listed pixels are left out of the pictures.
  claim if succeeds {
    every at, pixel_works in result.stack.works {
      pixel_works == not stuck.any(pixel => pixel.y * settings.width + pixel.x == at)
    }
  }

  (width, height, works) = checked(settings, stuck)
  Stacker.around(Stack.new(width, height, works), settings)
}

// Makes a stacker that corrects each raw frame that it's given. It keeps a copy of the calibration,
// whose found pixels join those in `stuck`.
export fn Stacker.calibrated(settings: Settings, stuck: [Pixel], known: Calibration) -> Stacker
    fails BadSettings {
  claim succeeds
    == (can_stack(settings, stuck)
      and known.width == settings.width
      and known.height == settings.height)

  claim if succeeds {
    result.is_new(settings)
      and result.stack.calibration is some(kept)
      and identical(kept.value, known)
  }

  // Only the listed pixels and the found ones are left out of the pictures.
  claim if succeeds {
    every at, pixel_works in result.stack.works {
      pixel_works
        == (known.works[at] and not stuck.any(pixel => pixel.y * settings.width + pixel.x == at))
    }
  }

  (width, height, unlisted) = checked(settings, stuck)
  if known.width != width or known.height != height { fail :calibration_size }

  works = List.filled_by(unlisted.size, at => unlisted[at] and known.works[at])
  Stacker.around(Stack.new(width, height, works, Frozen.of(known)), settings)
}

// Returns the frame's size, and which of its pixels aren't listed.
fn checked(settings: Settings, stuck: [Pixel]) -> (Side, Side, List<Bool>) fails BadSettings {
  width = Side.of(settings.width) else fail :frame_size
  height = Side.of(settings.height) else fail :frame_size
  if not 1 <= settings.max_step <= geometry.max_side { fail :max_step }
  if settings.settle_frames < 2 { fail :settle_frames }
  if not 0 <= settings.frames_per_picture <= 65_535 { fail :frames_per_picture }

  var works = List.filled(width * height, true)
  for pixel in stuck {
    if not (0 <= pixel.x < width and 0 <= pixel.y < height) { fail :stuck_pixel_outside_frame }
    works[pixel.y * width + pixel.x] = false
  }

  (width, height, works)
}

inline fn Stacker.around(take empty: Stack, settings: Settings) -> Stacker {
  proved require empty.drift.is_empty() and empty.exposures.size == 0
  proved require settings.frames_per_picture >= 0
  proved require if empty.calibration is some(known) { known.dark.size == empty.works.size }

  repairs = match empty.calibration {
    some(known) => Repairs.new(empty.width, empty.works, known.sensitivity)
    none => Repairs.new(empty.width, empty.works)
  }

  Stacker {
    repairs,
    tracker: Tracker.new(settings.max_step, settings.settle_frames),
    frames_per_picture: settings.frames_per_picture,
    stack: empty,
  }
}

// Aligns a frame and adds it to the stack, or says why not. Its pixels are listed row by row, with
// no padding. If it fills a stack, or starts one in place of another, the picture of the stack that
// has ended waits for `take_finished`.
export fn Stacker.push(edit self, pixels: [u16]) -> Outcome fails WrongSize {
  claim fails == (pixels.size != old @stack.width * old @stack.height)
  claim if fails { identical(self, old self) } else { @frames == old @frames + 1 }
  claim @stack.works == old @stack.works and @stack.width == old @stack.width
  claim @stack.height == old @stack.height and identical(@stack.calibration, old @stack.calibration)
  claim @frames_per_picture == old @frames_per_picture and identical(@handed_over, old @handed_over)

  spec was_open = not (old @stack).drift.is_empty()
  spec is_uniform = dropped.is_uniform(pixels, old @stack.works)

  // Unless the frame was dropped, the outcome is the tracker's, so all that's proved of that holds.
  claim if succeeds and not is_uniform {
    identical((result, @tracker), (old @tracker).after((old self).cleaned(pixels), was_open))
  }

  // A rejected frame changes nothing but the list of rejections.
  claim if succeeds and result is :rejected(reason) {
    identical(@stack, old @stack)
      and identical(@finished, old @finished)
      and @rejections == old @rejections + [RejectedFrame { frame: old @frames, reason }]
  }

  claim if succeeds and result is not :rejected(_) { @rejections == old @rejections }

  // An accepted frame is stacked once, as it came, at the shift that's reported.
  claim if succeeds and result is :added(shift) {
    @has_stacked(
      old @stack.exposures + [Exposure { pixels, shift }],
      old @stack.drift + [DriftPoint { frame: old @frames, shift }],
      old @finished,
    )
  }

  // Starting afresh loses no picture.
  claim if succeeds and result is :started {
    kept = if was_open { [(old @stack).picture()] } else { List<Picture>() }
    @has_stacked(
      [Exposure { pixels, shift: Shift {} }],
      [DriftPoint { frame: old @frames, shift: Shift {} }],
      old @finished + kept,
    )
  }

  // A jolted frame isn't added. A frame is within `max_step` of the last one in the picture, unless
  // it's the last of `settle_frames` in a row that agree.
  claim if succeeds and result is :added(shift) {
    (old @stack).drift.last() is some(last)
      and (tracker.is_within(shift, last.shift, @tracker.max_step)
        or (old @tracker).is_convinced_by(Frame.of((old self).cleaned(pixels))))
  }

  // Each frame counts once toward such a run, and only a blank one can come between.
  claim if succeeds and @last_accepted() is not none {
    seen = Frame.of((old self).cleaned(pixels))
    counted = if seen.has_detail() and not is_uniform { [seen] } else { List<Frame>() }
    @tracker.misfits.size == 0
      or (result is :rejected(_) and identical(@tracker.misfits, old @tracker.misfits + counted))
  }

  claim @tracker.max_step == old @tracker.max_step
    and @tracker.settle_frames == old @tracker.settle_frames

  claim if succeeds and not Frame.of((old self).cleaned(pixels)).has_detail() {
    result == :rejected(:too_little_detail)
  }

  // A dropped frame is never accepted, with a calibration or without, and sways no later frame.
  claim if succeeds and is_uniform {
    result == :rejected(:too_little_detail) and identical(@tracker, old @tracker)
  }

  expected = @stack.works.size
  if pixels.size != expected { fail WrongSize { expected, given: pixels.size } }

  // A dropped frame has no marks, and correcting it would draw them in.
  outcome = if dropped.was_dropped(pixels, @stack.works) {
    Outcome.rejected(:too_little_detail)
  } else {
    @tracker.follow(@cleaned(pixels), is_open: not @stack.drift.is_empty())
  }

  match outcome {
    :rejected(reason) => @rejections.push(RejectedFrame { frame: @frames, reason })
    :added(shift) => @stack.add(@frames, pixels, shift)
    :started => {
      if not @stack.drift.is_empty() { @finished.push(finish(edit @stack)) }
      @stack.add(@frames, pixels, Shift {})
    }
  }

  if 0 < @frames_per_picture <= @stack.drift.size { @finished.push(finish(edit @stack)) }
  @frames += 1
  outcome
}

// Returns a stack's picture, and leaves it empty.
fn finish(edit ended: Stack) -> Picture {
  claim identical(result, (old ended).picture())
  claim ended.exposures.size == 0 and ended.drift.is_empty()
  claim ended.width == old ended.width and ended.height == old ended.height
  claim ended.works == old ended.works and identical(ended.calibration, old ended.calibration)

  picture = ended.picture()
  ended = Stack.new(ended.width, ended.height, ended.works, ended.calibration)
  picture
}

fn Stacker.cleaned(self, pixels: [u16]) -> cleaning.Cleaned {
  proved require pixels.size == @stack.works.size

  if @stack.calibration is some(known) {
    @repairs.cleaned(@repairs.apply(known.corrected_frame(pixels)))
  } else {
    @repairs.cleaned(@repairs.apply(pixels))
  }
}

// Returns the average of the stack that's being built, or none if no frame has been accepted since
// the last picture was finished.
export fn Stacker.picture(self) -> Picture? {
  claim (result is none) == @stack.drift.is_empty()
  claim if result is some(picture) { @stack.is_shown_by(picture) }

  if @stack.drift.is_empty() { none } else { @stack.picture() }
}

// Hands over the pictures of the stacks that have ended, oldest first. They take up memory until
// they're taken, so call this after each frame that's accepted.
export fn Stacker.take_finished(edit self) -> List<Picture> {
  claim identical(result, old @finished) and @finished.is_empty()
  claim identical(@handed_over, old @handed_over + result)

  @handed_over = proof_only(@handed_over + @finished)
  replace(edit @finished, [])
}

// Returns every frame that has been rejected so far, with the reason.
export fn Stacker.rejections(self) -> List<RejectedFrame> {
  claim result == @rejections

  @rejections
}

// What a listed or found pixel reads can't change a frame's outcome, the pictures, or anything that
// later frames are judged by. This is only here to be proved, on two copies of any stacker.
fn ignores_listed_pixels(stacker: Stacker, a: [u16], b: [u16]) -> ProofOnly<Bool> fails WrongSize {
  proved require stuck.read_alike(a, b, stacker.stack.works)
  claim succeeds and result

  proof stuck.repairs_alike(stacker.repairs, a, b)
  proof dropped.judged_alike(a, b, stacker.stack.works)
  if stacker.stack.calibration is some(known) {
    (from_a, from_b) = (known.corrected_frame(a), known.corrected_frame(b))
    proof stuck.repairs_alike(stacker.repairs, from_a, from_b)
  }

  var first = copy stacker, second = copy stacker
  (one, other) = (first.push(a), second.push(b))
  prove if not dropped.is_uniform(a, stacker.stack.works) {
    identical(stacker.cleaned(a), stacker.cleaned(b))
  }

  prove one == other
  prove identical(first.tracker, second.tracker)
  proof if one is not :rejected(_) {
    if first.stack.drift.is_empty() {
      earlier = if one is :started {
        stacker.stack.exposures[..0]
      } else {
        stacker.stack.exposures[..]
      }

      shift = if one is :added(at) { at } else { Shift {} }
      last = first.finished.size - 1
      stack.finished_alike(
        first.stack,
        second.stack,
        earlier,
        Exposure { pixels: a, shift },
        Exposure { pixels: b, shift },
        first.finished[last],
        second.finished[last],
      )
    } else {
      stack.pictures_alike(first.stack, second.stack)
    }
  }

  prove identical(first.finished, second.finished)
  proof_only(
    one == other
      and identical(first.tracker, second.tracker)
      and identical(first.finished, second.finished)
      and identical(first.stack.picture(), second.stack.picture()),
  )
}
