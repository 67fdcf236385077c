# Drifting Frame Stacker
A library for a C++ acquisition program. Push it noisy 16-bit grayscale frames of a creeping sample,
and it aligns and averages them. It rejects jolted frames, and starts afresh when the view changes.

## Try it
    stet build --lib c stacker.stet -o dist/c
    make -C hosts/cpp
    dist/acquire dist

The demo stacks a simulated session, and says which frames it rejected and why. Compare
dist/frame-0.pgm with dist/stack-0.pgm. Then it calibrates a dusty, uneven camera, whose frames can't
be stacked otherwise, and writes dist/calibrated-0.pgm. The C++ tests are in hosts/cpp/tests/.
`stet test --scripts` runs them, except for the one in slow/.

## Use it
```cpp
#include <cstdio>

#include "demo/camera.hpp"  // A simulation. Use your own camera here.
#include "stacker.hpp"

int main() {
  Sample sample(512, 512, 5, 1);
  Camera camera(512, 512, 1);
  stacker::Stacker stacker({512, 512}, camera.stuck());  // The list of stuck pixels is optional.

  for (int i = 0; i < 20; i++) {
    stacker::Outcome outcome = stacker.push(camera.expose(sample.light(0.3 * i, 0)));
    if (outcome.kind == stacker_Outcome_rejected) std::puts(stacker::describe(outcome.rejected));

    // A stack that has ended is kept in memory until you take it.
    for (const stacker::Picture &done : stacker.take_finished()) {
      std::printf("finished a stack of %zu frames\n", done.drift.size());
    }
  }

  if (auto picture = stacker.picture()) {
    std::printf("the first pixel is %.1f, from %u frames\n", picture->mean[0], picture->counts[0]);
  }
}
```
Save that as example.cpp, and after the build above:

    c++ -std=c++17 -O2 -Idist/c -Ihosts/cpp example.cpp dist/stacker_rt.o dist/stacker_try.o \
      dist/c/libstacker.a -pthread -o dist/example

A picture has a `mean` and a count for each pixel, and the `drift` of each accepted frame in whole
pixels. `rejections()` lists the other frames, each with one of these reasons:

| Reason | The frame |
|-|-|
| `too_little_detail` | is blank, dropped, too noisy or only striped, so it can't be placed to about a pixel |
| `ambiguous` | fits in several places, as a lattice does |
| `jolted` | is more than `max_step` pixels (4 by default) from the last accepted one |
| `blurred` | has suddenly lost contrast or shows everything twice, from a jolt during the exposure or a change of focus |
| `different_view` | doesn't show what the stack does |

Once `settle_frames` such frames in a row (3 by default) agree with each other, the last is accepted.
If the sample only moved, the stack goes on, and otherwise a new one starts. So it does after a jump
with only one or two spots in both views, since that may be the next bead. **A bead that lands within
`max_step` of the last can't be told from it, and is averaged with it.** NOTES.md has the finer rules,
and dist/c/stacker.h describes every call and field.

A double image is rejected when at least 30% of its light lies 8 to 40 pixels from the rest, along x
or y, in a frame at least 160 pixels each way and a clear sample. By clear we mean one like 100 spots
in 256 × 256 pixels, each with a standard deviation of 2 pixels and a peak of 100 photons, on a
background of 2. **A weaker, nearer or further twin, or one in a smaller or noisier frame, may be
accepted. So may a faint trail, or a frame in which only some rows moved.**

Photon-counting and electron-multiplying cameras need no setting, since what a photon reads is
measured in each frame. These are about the faintest samples that stack well, by the photons at the
peak of a spot. The tests hold each to 97% of its frames, at gains of 1, 16 and 100. Just below these
limits, and now and then at them, more frames are rejected, and a session may be split into several
stacks.

| Background, in photons a pixel | 0.01 | 0.1 | 1 | 10 |
|-|-|-|-|-|
| 8 cells with spots and filaments, in 512 × 512 pixels | 1.3 | 1.2 | 1.4 | |
| 40 spots with a standard deviation of 2 pixels, in 256 × 256 | 1.4 | 1.8 | 3.5 | 11 |
| The same spots, on an electron-multiplying camera at 60 and 1,000 | 1.6 | | | |

**Calibrate a camera that has dust or uneven pixels, and a field stop too unless you list it as stuck
or crop it off.** A sample inside a listed border or stop stacks about as well as a cropped one.
Without a calibration, anything sharp that's fixed to the camera, other than stuck pixels and row or
column offsets, looks like a sample that stays put. That includes offsets that differ from pixel to
pixel by as much as the noise. Don't smooth or resample a frame, since its noise would pass for detail.

The shifts follow a clear sample, and not a bright particle that moves by itself, which is averaged
like anything else. Nor does a marker that stays put hide a change of view or a double image, or let
one odd frame misplace the good ones after it. A flash of even light is added where the sample is, or
rejected. A bead that's the only steady thing in view still places the frame.

On one core of an AMD EPYC, a frame takes about 3 ms at 512 × 512, 70 ms at 2048 × 2048 and 2 s at
8192 × 8192, and up to half as long again if it has a bright speck. A sample with only fine detail
takes several times as long, and more with a large `max_step`: 0.5 s at 1024 × 1024 if that's 100,
and **50 s at 2048 × 2048 if it's 65,535.** Memory peaks at about 50 bytes a pixel, 100 with a speck or
a field stop, or 140 with every other row listed, however many frames are stacked. A calibration adds
about a tenth to the time, and 20 bytes a pixel. A field stop adds about half to the time, whether it's
listed or found.

## Make a time-lapse
Set `frames_per_picture` to get one picture from every so many accepted frames. It's from 1 to 65,535,
or 0 for no limit, which is the default. Any other value throws `std::invalid_argument`.
```cpp
#include <cstdio>

#include "demo/camera.hpp"
#include "stacker.hpp"

int main() {
  Sample sample(512, 512, 5, 1);
  Camera camera(512, 512, 1);
  stacker::Settings settings{512, 512};
  settings.frames_per_picture = 8;
  stacker::Stacker stacker(settings, camera.stuck());

  for (int i = 0; i < 20; i++) {
    stacker.push(camera.expose(sample.light(0.3 * i, 0)));
    for (const stacker::Picture &done : stacker.take_finished()) {
      std::printf("after frame %d, a picture of %zu frames\n", i, done.drift.size());
    }
  }

  if (auto rest = stacker.picture()) std::printf("%zu frames are left over\n", rest->drift.size());
}
```
The frame that fills a stack is reported as usual, and its picture is waiting when that push returns.
**Take the finished pictures after every push,** since each holds 8 bytes a pixel until you do. There's
then no current picture until the next accepted frame, which is reported as starting a stack. Each
picture keeps the view of its own first frame, and counts its shifts from there.

Until that frame comes, frames are still judged against the full stack, so a jolt is rejected there as
it is anywhere else. A stack that ends early, as when the view changes, is finished with the frames
that it has, and the count begins again. Frame numbers and the list of rejections run on, and listed
pixels and a calibration apply to every picture. A frame takes about a tenth longer with 8 frames per
picture, and a third longer with 1.

## Calibrate it
```cpp
#include <cstdio>

#include "demo/camera.hpp"
#include "stacker.hpp"

int main() {
  DustyCamera camera(512, 512, 1);
  stacker::Calibrator calibrator(512, 512);
  for (int i = 0; i < 32; i++) {
    calibrator.add_dark(camera.dark_frame());  // The shutter is closed.
    calibrator.add_flat(camera.flat_frame());  // The light is even. These are optional.
  }
  stacker::Calibration made = calibrator.calibration();  // You may pass a hot margin.

  // To keep it, save these five values, and make it again from them.
  stacker::Calibration kept(made.width(), made.height(), made.dark_levels(), made.sensitivities(),
                            made.found());

  Sample sample(512, 512, 6, 1);
  stacker::Stacker stacker({512, 512}, {}, kept);  // Found pixels join any that you list.
  for (int i = 0; i < 20; i++) stacker.push(camera.expose(sample.light(0.3 * i, 0)));
  std::printf("%zu pixels are stuck, and %zu frames were rejected\n", kept.found().size(),
              stacker.rejections().size());
}
```
You still push raw frames. Each reading has its pixel's dark level taken off, and is divided by its
sensitivity. Frames are aligned by those corrected readings, and pictures average them, so a mean may
be negative or above 65,535. A stacker has its own copy of the calibration, and one can serve several
threads. Save the levels and sensitivities as doubles, or the pictures won't be identical.

It takes at least 10 dark frames, and either no flat frames or at least 10, in any order. Flats have
to be 100 counts above the dark. A pixel is found stuck if its sensitivity is under 0.25 or over 4, or
if all its dark readings are more than the hot margin (200 counts by default) above the median dark
level. So flats find a field stop. A refusal throws `std::invalid_argument`, says what's wrong and
changes nothing, so you can add frames and ask again. A calibrator holds 24 bytes a pixel, however
many frames it's given. NOTES.md has the exact rules.

**A calibration can't notice any of these, and the marks that they leave can hold a sample still or
pass for one:**
- **Saturated flats.** They look even, so dust and uneven gains go uncorrected.
- **A change of exposure,** gain, offset, temperature, binning or readout area, a new hot stripe, or
  dust that has moved. Calibrate again after one.
- **Light in the dark frames, or a sample in the flats.** It's taken for part of the camera.
- **A saturated area in a frame that you push.** It has no marks, so correcting draws them in. A frame
  whose working pixels all read the same, but for 16 at most, is rejected, though.
- **Its own noise,** which is the same in every frame. Make the flats add up to at least ten times the
  sample's background, as ten flats that are as bright as it do. With a third of that, spots of 200
  photons on 5,000 are misplaced.

It also can't find a field stop that hides over nine tenths of the frame, or a pixel that only
flickers now and then.

## Limits
- **With a calibration** from only ten frames of each kind, the faintest samples need about a quarter
  more light. Correcting a shadow raises its noise, so they need more there too.
- **A particle** is ignored if it's up to 100 times as bright as a clear sample's spots and has a
  standard deviation of 1 to 5 pixels, but a bright fiber, or a particle among fewer than about 40
  spots or spots of under about 30 photons, may still drag the stack.
- **A marker that stays put** can hold the shifts back if the sample has bleached, is a lattice, or is
  on a bright background, as spots of 100 photons are on 1,500. Ten or so fixed bright spots do that to
  a clear sample too, and hide a change of view.
- **A change of view behind a marker** is noticed if a clear sample has held steady for five accepted
  frames and is then all replaced, but one that comes sooner or keeps many spots may be averaged in.
  So may a dark, jolted or defocused frame among those five, and it can cost `settle_frames` - 1 more.
- **A flash that hides all but the marker** is placed by it, unless the sample has been seen to move
  apart from it. So it can be a step out in a view's first two frames, and hides a jolt or a new view
  in its own.
- **A flash that's rejected** is treated like any other rejected frame that has detail. The next frame
  has to be within `max_step` of the last accepted one, so a sample that creeps over half of `max_step`
  in each frame loses two more frames as jolted. The flash can also count toward `settle_frames`, so a
  new view in the very next frame can start its stack one frame sooner.
- **A double image behind a marker** is missed about once in 500 if there are only 40 spots in view.
- **Rows that were lost and read 0** are averaged like any others, and darken that part of the picture.
- **A narrow beam of light or a cosmic ray's track** can make an empty frame start a stack. A beam with
  a standard deviation of 40 pixels does at 256 × 256, and one of 64 doesn't.
- **A large fall in the background,** as from 1,000 photons to 2, can cost two frames and split a young
  stack.
- **Fast creep within a raised `max_step`** can lose up to half the frames, as at 50 pixels a frame in
  256, or 7 in 64.
- **Electrical ripple** of 10 counts can split a clear sample's stack, and of 20 can put its shifts 3
  pixels out.
- **Unlisted dead pixels** are harmless at 3% of the frame, but at a tenth can put shifts 3 pixels out.
- **Focus that drifts slowly** is accepted until spots are nearly three times as wide. That's counted
  within a stack, so a time-lapse can follow it further.
- **Noise that's smooth across pixels,** as when a fifth of a reading bleeds into the next, can let an
  empty frame start a stack, and have a faint sample's frames rejected as different views.
- **A frame that's torn** by a rolling shutter is added if 15% of its rows moved, and nearly never if
  30% did.
- **With only a few faint or broad spots** a shift can be one or two pixels out, most often on an
  electron-multiplying camera, and three if the only feature is within about 20 pixels of the edge.
- **Gain** loses no sample, but can lose frames: a few in twenty at the very limit of detail, and up to
  one in twenty of spots of 6 to 10 photons at a multiplying gain of hundreds, which can split a stack.
- **An unlisted patch** of 3 or 4 pixels each way and only 10 to 40 times the noise looks like a small
  bead, and can now and then pin a faint sample, so list it. List any that's wider, too.
- **Sharp beads and brighter patches** still overlap, so that such a patch, or a bead with a standard
  deviation of 0.8 pixels, costs about 1 frame in 4,000.
- **A dense grid of listed pixels,** or a list of over four fifths of them, can hold shifts back by a
  pixel or two.

## How it works
| In src/ | Its job |
|-|-|
| calibrator, calibration | Measure each pixel from dark and flat frames, and correct its readings |
| dropped | Notice a frame whose pixels nearly all read the same |
| level, noise | Hold raw and corrected readings alike, and say where correcting has raised the noise |
| stuck, window, bridge | Keep listed pixels out of the alignment, by cropping, hiding or filling them in |
| grain, medians | Measure a frame's noise, and what a photon reads |
| cleaning, clumps, strays | Remove unlisted stuck pixels and camera stripes, and keep the photons |
| mask | Say which pixels of a frame are left out of the alignment |
| detail | Split a frame into bands from fine to coarse, and tell detail from noise |
| search | Follow the best correlation peaks from the coarse bands to the fine ones |
| twins | Take the reference out of a frame, and look for a second image in what's left |
| alignment | Decide whether to trust the best peak |
| scenery | After a jump, check that the dimmer features agree too, and that there are enough |
| specks | Find and hide the few features that are far brighter than the rest |
| mean | Keep a running mean of cleaned frames, and compare a new frame with it |
| dim | Follow the dimmer features from frame to frame, through odd frames and flashes |
| reference, placement | Choose whether the dimmer features or the whole frame place a new one |
| tracker | Tell drift from a jolt or a new view |
| stack | Add up the frames as they came from the camera, or corrected |

## What's proved
These hold for every call that returns.

**Pictures**
- Each pixel of a picture is the exact sum of the accepted frames that covered it, at their reported
  shifts, divided by their number and rounded to a float. Its count is that number. Only listed stuck
  pixels, and those that a calibration found, are left out.
- So the edges never darken: before rounding, an average is no less than the least of its readings.
- A rejected frame changes neither the stack, the finished pictures nor the reference that later
  frames are aligned with, and its reason is recorded. A frame of the wrong size changes nothing.
- When a new stack starts, the old one's picture is kept until it's taken.
- No picture is empty, or has more frames than `frames_per_picture` if that's set. The push that brings
  a stack to that number finishes its picture, and leaves no current one. A setting that's out of range
  is refused.
- Each accepted frame is in exactly one picture, whether that's current, finished or already taken. So
  no picture is handed over twice.
- What a listed or found pixel reads in a frame that you push can't change that frame's outcome, any
  picture, or anything that later frames are judged by.

**Calibrations**
- With a calibration, a picture averages corrected readings. Each is corrected for the camera pixel
  that took it, to within 0.0005 of a count of what the calibration says, and none is clipped.
- A stacker keeps the calibration that it was given, and refuses one of another size.
- What's read back from a calibration makes the very same one again. Kept values are refused exactly
  when their size, length or range is wrong.
- No calibration is made from too few frames, and a dark or flat frame of the wrong size changes
  nothing.

**Which frames are accepted**

A frame whose working pixels all read the same, but for 16 at most, is rejected for too little detail,
with a calibration or without. It changes nothing that later frames are judged by.

Of any other frame, the library judges whether it has detail, whether and where it aligns, whether
its features match after a jump, and whether the sample has left the first frame's view. What it does
with those judgments is proved. **That they're right is only tested,** and a jolt or a new view that
they miss is averaged in. The limits above have the known cases.
- A frame that fails the test for detail is rejected, and gets no shift.
- A frame that aligns within `max_step` of the last accepted one, along x and y, is added.
- A frame that aligns further away is rejected as jolted, until the change has settled. Then it's
  added if enough of its features match, and otherwise starts a new stack.
- A frame that can't be aligned is rejected until the change has settled, and then starts a new stack.
- A change has settled at the last of `settle_frames` such frames in a row, if each aligns with the one
  before it, within `max_step`. Frames that fail the test for detail are skipped.
- If the stack is full, or the sample has left its first frame's view, a frame that would have been
  added starts a new stack instead. The first frame that has detail starts one too.
- A frame that would start a stack is rejected if it can't be aligned with itself.

## What's only tested
- That good frames are accepted with the right shifts, and that empty ones have too little detail.
- That jolts, double images, blur, lattices and new views are noticed.
- That a bright speck outvotes no clear sample, and that it takes three spots to go on after a jump.
- That a marker hides no double image, and lets no odd frame or flash misplace the frames after it.
- That an empty frame is rejected whatever is listed, and that listing a border is like cropping it.
- That unlisted stuck pixels and patches don't sway a shift, and that filling in listed ones doesn't.
- That the five frames for which a sample has to hold behind a marker are counted across stacks.
- That a camera's gain loses no sample, and how faint a sample can be.
- That dark and flat frames give the right levels, sensitivities and found pixels, and that dim flats
  are refused.
- That the marks which a calibration has measured don't sway a shift or pass for detail.
- The C++ wrapper.

The judgments are statistical, and have been tried on simulated frames only, not on a real
microscope's.

Indexes and overflow are checked at run time. If such a check fails or memory runs out, the wrapper
throws, and if that was in `push`, the stacker is lost.
