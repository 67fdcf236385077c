# Drifting Frame Stacker
A faint sample under a microscope needs many exposures, but it creeps while they're taken, so a plain
average of them is blurred. This library lines the exposures up before it averages them. Your C++
acquisition program keeps control of the camera, and pushes each 16-bit grayscale frame as it arrives.
The library finds how far the sample has moved, and adds the frame to a *stack*, whose average is a
*picture*. It rejects a frame that would spoil the picture, and it starts a new stack when the view
changes.

## Build it and try the demo
Run these commands in this folder:

    stet build --lib c stacker.stet -o dist/c
    make -C hosts/cpp
    dist/acquire dist

The demo stacks a simulated session, and says which frames it rejected and why. Compare
dist/frame-0.pgm, which is one frame, with dist/stack-0.pgm. The demo then calibrates a dusty, uneven
camera, whose frames can't be stacked otherwise, and writes dist/calibrated-0.pgm.

Your own program needs hosts/cpp/stacker.hpp, the folder dist/c/, and the two files dist/stacker_rt.o
and dist/stacker_try.o. It needs nothing from hosts/cpp/demo/ or hosts/cpp/tests/.

## Stack a session
Make a `Stacker` for your camera, push each frame, and ask for the picture. In this example the sample
creeps, someone bumps the table in frame 8, and the stage moves to another sample in frame 14.
```cpp
#include <cstdio>

#include "demo/camera.hpp"  // This is a simulation. Use your own camera here.
#include "stacker.hpp"

int main() {
  Sample first(512, 512, 5, 1), second(512, 512, 5, 2);
  Camera camera(512, 512, 1);
  stacker::Stacker stacker({512, 512}, camera.stuck());  // The list of stuck pixels is optional.

  for (int i = 0; i < 20; i++) {
    const Sample &sample = i < 14 ? first : second;
    double right = 0.3 * i + (i == 8 ? 10 : 0);
    stacker::Outcome outcome = stacker.push(camera.expose(sample.light(right, 0)));
    if (outcome.kind == stacker_Outcome_rejected) {
      std::printf("frame %d is rejected: %s\n", i, stacker::describe(outcome.rejected));
    }

    // A stack that has ended is kept in memory until you take it.
    for (const stacker::Picture &done : stacker.take_finished()) {
      std::printf("frame %d ends a stack of %zu frames\n", i, done.drift.size());
    }
  }

  if (auto picture = stacker.picture()) {
    std::printf("the first pixel is %.1f, from %u frames\n", picture->mean[0], picture->counts[0]);
  }
}
```
Save that as example.cpp in this folder. After the build above, compile it and run it:

    c++ -std=c++17 -O2 -Idist/c -Ihosts/cpp example.cpp dist/stacker_rt.o dist/stacker_try.o \
      dist/c/libstacker.a -pthread -o dist/example
    dist/example

It prints this, though another C++ standard library may simulate other noise:
```text
frame 8 is rejected: jolted
frame 14 is rejected: different view
frame 15 is rejected: different view
frame 16 ends a stack of 13 frames
the first pixel is 111.2, from 4 frames
```
A picture has a `mean` and a count of frames for each pixel, row by row. Its `drift` lists the frames
that it averages, each with its shift in whole pixels. `rejections()` lists the other frames, each with
one of these reasons:

| Reason | What it means |
|-|-|
| `too_little_detail` | The frame is blank, dropped, too noisy or only striped, so it can't be placed to about a pixel. |
| `ambiguous` | The frame fits in several places, as a lattice does. |
| `jolted` | The frame is more than `max_step` pixels from the last accepted one. That setting is 4 by default. |
| `blurred` | The frame has suddenly lost contrast or shows everything twice, from a jolt during the exposure or a change of focus. |
| `different_view` | The frame doesn't show what the stack does. |

A change that lasts is believed. Once enough frames in a row disagree with the stack but agree with
each other, the change has *settled*, and the last of them is accepted. The setting `settle_frames`
says how many it takes, and is 3 by default. If the sample has only jumped, the stack goes on.
Otherwise a new stack starts, as it does in frame 16 above. A new stack also starts after a jump with
only one or two spots in both views, since those may be the next beads along.

Photon-counting and electron-multiplying cameras need no setting, since the library measures what a
photon reads in each frame. Push frames as the camera gives them, without smoothing or resampling them.
The [limits](#limits) say where the library can go wrong, NOTES.md has its finer rules, and
dist/c/stacker.h describes every call and field.

## Make a time-lapse
Set `frames_per_picture` to get one picture from every so many accepted frames. It's from 1 to 65,535,
or 0 for no limit, which is the default. Any other value throws `std::invalid_argument`.
```cpp
#include <cstdio>

#include "demo/camera.hpp"
#include "stacker.hpp"

int main() {
  Sample sample(512, 512, 5, 1);
  Camera camera(512, 512, 1);
  stacker::Settings settings{512, 512};
  settings.frames_per_picture = 8;
  stacker::Stacker stacker(settings, camera.stuck());

  for (int i = 0; i < 20; i++) {
    stacker.push(camera.expose(sample.light(0.3 * i, 0)));
    for (const stacker::Picture &done : stacker.take_finished()) {
      std::printf("after frame %d, a picture of %zu frames\n", i, done.drift.size());
    }
  }

  if (auto rest = stacker.picture()) std::printf("%zu frames are left over\n", rest->drift.size());
}
```
It prints:
```text
after frame 7, a picture of 8 frames
after frame 15, a picture of 8 frames
4 frames are left over
```
The frame that fills a stack is reported like any other, and its picture is waiting when that push
returns. **Take the finished pictures after every push,** since each holds 8 bytes a pixel until you do.
There's then no current picture until the next accepted frame, which is reported as starting a stack.
Until that frame comes, frames are judged against the full stack, so a jolted one can't start the next.

Each picture keeps the view of its own first frame, and counts its shifts from there. A stack that ends
early, as when the view changes, is finished with the frames that it has, and the count begins again.
Frame numbers and the list of rejections run on from picture to picture, and listed pixels and a
calibration apply to all of them.

## Calibrate a camera
**Calibrate a camera that has dust or uneven pixels.** Calibrate one with a field stop too, unless you
list the pixels that the stop hides as stuck, or crop them off. A sample inside a listed border or stop
stacks about as well as a cropped one.
```cpp
#include <cstdio>

#include "demo/camera.hpp"
#include "stacker.hpp"

int main() {
  DustyCamera camera(512, 512, 1);
  stacker::Calibrator calibrator(512, 512);
  for (int i = 0; i < 32; i++) {
    calibrator.add_dark(camera.dark_frame());  // The shutter is closed.
    calibrator.add_flat(camera.flat_frame());  // The light is even. These are optional.
  }
  stacker::Calibration made = calibrator.calibration();  // You may pass a hot margin.

  // To keep it, save these five values, and make it again from them.
  stacker::Calibration kept(made.width(), made.height(), made.dark_levels(), made.sensitivities(),
                            made.found());

  Sample sample(512, 512, 6, 1);
  stacker::Stacker stacker({512, 512}, {}, kept);  // Found pixels join any that you list.
  for (int i = 0; i < 20; i++) stacker.push(camera.expose(sample.light(0.3 * i, 0)));
  std::printf("%zu pixels are stuck, and %zu frames were rejected\n", kept.found().size(),
              stacker.rejections().size());
}
```
It prints:
```text
524 pixels are stuck, and 0 frames were rejected
```
You still push raw frames. Each reading has its pixel's dark level taken off, and is divided by its
sensitivity. Frames are aligned by those corrected readings, and pictures average them, so a mean may
be negative or above 65,535. A stacker has its own copy of the calibration, and one calibration can
serve several threads. Save the levels and sensitivities as doubles, or the pictures won't be identical.

A calibration takes at least 10 dark frames, and either no flat frames or at least 10, in any order.
The flats have to be 100 counts above the dark. A pixel is *found* stuck if its sensitivity is under
0.25 or over 4, so flats find a field stop. It's also found if all its dark readings are more than the
hot margin above the median dark level, and that margin is 200 counts by default. A refusal throws
`std::invalid_argument`, says what's wrong and changes nothing, so you can add frames and ask again.

## Words for what's in view
The rest of this page, and NOTES.md, use these words:
- A **clear sample** is one like 100 spots in 256 × 256 pixels, each with a standard deviation of 2
  pixels and a peak of 100 photons, on a background of 2 photons.
- A **speck** is any one feature that's far brighter than the rest of the view. The rest are the
  **dimmer features**.
- A **marker** is a speck that stays in view, such as a bright bead. It may creep with the sample, or
  stay put while the sample moves under it.
- A **particle** is a speck that moves by itself, such as loose debris.
- A **flash** is a frame whose even background is suddenly far brighter. If it lasts, it's **glare**.
- A **double image** shows the sample twice, because of a jolt during the exposure. The second copy is
  the **twin**.
- A **working pixel** is one that you haven't listed as stuck, and that no calibration has found stuck.

## What's proved
The compiler has proved the statements below for every input, so long as the call returns.

**Pictures**
- Each pixel of a picture is the exact sum of the accepted frames that covered it, at their reported
  shifts, divided by their number and rounded to a float. Its count is that number. Only listed stuck
  pixels, and those that a calibration found, are left out.
- So the edges never darken: before rounding, an average is no less than the least of its readings.
- A rejected frame changes neither the stack, the finished pictures nor the reference that later
  frames are aligned with, and its reason is recorded. A frame of the wrong size changes nothing.
- When a new stack starts, the old one's picture is kept until it's taken.
- No picture is empty, or has more frames than `frames_per_picture` if that's set. The push that brings
  a stack to that number finishes its picture, and leaves no current one. A setting that's out of range
  is refused.
- Each accepted frame is in exactly one picture, whether that's current, finished or already taken. So
  no picture is handed over twice.
- What a listed or found pixel reads in a frame that you push can't change that frame's outcome, any
  picture, or anything that later frames are judged by.

**Calibrations**
- With a calibration, a picture averages corrected readings. Each is corrected for the camera pixel
  that took it, to within 0.0005 of a count of what the calibration says, and none is clipped.
- A stacker keeps the calibration that it was given, and refuses one of another size.
- What's read back from a calibration makes the very same one again. Kept values are refused exactly
  when their size, length or range is wrong.
- No calibration is made from too few frames, and a dark or flat frame of the wrong size changes
  nothing.

**Which frames are accepted**

A frame counts as dropped if its working pixels all read the same, but for 16 at most. It's rejected for
too little detail, with a calibration or without, and changes nothing that later frames are judged by.

Of any other frame, the library judges whether it has detail, whether and where it aligns, whether
its features match after a jump, and whether the sample has left the first frame's view. What it does
with those judgments is proved. **That they're right is only tested,** and a jolt or a new view that
they miss is averaged in. The limits below have the known cases.
- A frame that fails the test for detail is rejected, and gets no shift.
- A frame that aligns within `max_step` of the last accepted one, along x and y, is added.
- A frame that aligns further away is rejected as jolted, until the change has settled. Then it's
  added if enough of its features match, and otherwise starts a new stack.
- A frame that can't be aligned is rejected until the change has settled, and then starts a new stack.
- A change has settled at the last of `settle_frames` such frames in a row, if each aligns with the one
  before it, within `max_step`. Frames that fail the test for detail are skipped.
- If the stack is full, or the sample has left its first frame's view, a frame that would have been
  added starts a new stack instead. The first frame that has detail starts one too.
- A frame that would start a stack is rejected if it can't be aligned with itself.

## What's only tested
The tests check the statements below on simulated sessions, but nothing proves them.
- Good frames are accepted with the right shifts, and empty ones have too little detail.
- Jolts, double images, blur, lattices and new views are noticed.
- A speck outvotes no clear sample, and it takes three spots for a stack to go on after a jump.
- A marker hides no double image, and lets no odd frame or flash misplace the frames after it.
- Behind a marker, a change of view is noticed once a sample has held steady for five frames, even if
  they were in different stacks.
- An empty frame is rejected whatever is listed, and listing a border is like cropping it.
- Unlisted stuck pixels and patches don't sway a shift, and nor does filling in listed ones.
- A camera's gain loses no sample, and a sample can be as faint as the table below says.
- Dark and flat frames give the right levels, sensitivities and found pixels, and dim flats are refused.
- The marks that a calibration has measured don't sway a shift or pass for detail.
- The C++ wrapper hands on the library's answers and refusals, and this page's examples print what it
  shows.

The judgments are statistical, and have been tried on simulated frames only, not on a real
microscope's.

Indexes and overflow are checked at run time. If such a check fails or memory runs out, the wrapper
throws, and if that was in `push`, the stacker is lost.

## Limits
The library can go wrong in the ways below, and many of them spoil a picture with no warning.

### Faint samples
The table gives about the faintest samples that stack well, by the photons at the peak of a spot. The
tests hold each to 97% of its frames, at gains of 1, 16 and 100. Just below these limits, and now and
then at them, more frames are rejected, and a session may be split into several stacks.

| Background, in photons a pixel | 0.01 | 0.1 | 1 | 10 |
|-|-|-|-|-|
| 8 cells with spots and filaments, in 512 × 512 pixels | 1.3 | 1.2 | 1.4 | |
| 40 spots with a standard deviation of 2 pixels, in 256 × 256 | 1.4 | 1.8 | 3.5 | 11 |
| The same spots, on an electron-multiplying camera at 60 and 1,000 | 1.6 | | | |

- **A high gain** loses no sample, but it can lose frames. At the very limit of detail it loses a few
  in twenty. At a multiplying gain of hundreds, spots of 6 to 10 photons lose up to one frame in twenty,
  which can split a stack.
- **With only a few faint or broad spots,** a shift can be one or two pixels out, most often on an
  electron-multiplying camera. It can be three out if the only feature is within about 20 pixels of the
  edge.

### Movement and focus
- **A double image** of a clear sample is rejected when at least 30% of its light lies 8 to 40 pixels
  from the rest, along x or y, in a frame that's at least 160 pixels each way. A weaker, nearer or
  further twin may be accepted, such as one of 10% or one that's 60 pixels away. So may a twin in a
  smaller or noisier frame, or a faint trail.
- **A frame that's torn** by a rolling shutter is added if 15% of its rows moved, and nearly never if
  30% did.
- **A new bead that lands within `max_step` of the last one** can't be told from it, and the two are
  averaged together.
- **Fast creep** can lose up to half the frames, even if you raise `max_step` to allow it. That happens
  at 50 pixels a frame in a view that's 256 wide, and at 7 in a view that's 64 wide.
- **Focus that drifts slowly** is accepted until the spots are nearly three times as wide as they were
  at the start of the stack. A time-lapse can follow it further, since each picture is a new start.

### Particles and markers
The shifts follow a clear sample and not a speck, though the speck is averaged like anything else. A
marker doesn't hide a change of view or a double image, or let one odd frame misplace the good ones
after it. If a speck is the only steady thing in view, it places the frame. These are the exceptions:
- **A particle** is ignored if it's up to 100 times as bright as a clear sample's spots, and has a
  standard deviation of 1 to 5 pixels. A bright fiber may still drag the stack. So may a particle among
  fewer than about 40 spots, or among spots of under about 30 photons.
- **A marker that stays put** can hold the shifts back, by as much as all of the drift. That happens if
  the sample has bleached, is a lattice, or has only about 10 spots. It also happens on a bright
  background, as with spots of 100 photons on 1,500.
- **Ten or so bright spots that stay put** hold back even a clear sample, and hide a change of view.
  Seven don't.
- **A change of view behind a marker** is noticed if a clear sample has held steady for five accepted
  frames and is then all replaced. A change that comes sooner, or that keeps many of the spots, may be
  averaged in.
- **A bad frame among those first five** may be averaged in too, if its sample is dark, jolted or out of
  focus. The good frames after it can then look like a jump, and are rejected until that has settled.
  With the default settings, that loses up to two good frames, and then the same stack goes on.
- **A double image behind a marker** is missed about once in 500 times if only 40 spots are in view.
- **In a small view with a marker, and spots that are new in every frame,** about 1 frame in 2,500 is
  rejected, mostly because several spots look like twins by chance.

### Flashes and other light
A flash is either added where the sample is, or rejected.
- **A rejected flash** is treated like any other rejected frame that has detail, which has two costs.
  First, the next frame still has to be within `max_step` of the last accepted one. So if the sample
  creeps by over half of `max_step` in each frame, it seems to have jumped, and with the default
  settings up to two more frames are rejected as jolted. Second, the flash counts toward
  `settle_frames`, so a new view in the very next frame can start its stack one frame sooner.
- **A flash that hides everything but a marker** is placed by the marker, unless the sample has been
  seen to move apart from it. In the first two frames of a view that can't have been seen yet, so the
  flash can be out by one frame's creep. Such a flash also hides a jolt or a new view in the same frame.
- **A large fall in the background,** as from 1,000 photons to 2, can lose two frames and split a stack
  that has only a few frames so far.
- **A narrow beam of light or a cosmic ray's track** can make an empty frame start a stack. That leaves
  a picture of nothing, and can lose the sample's first two frames. In a frame of 256 × 256, a beam
  with a standard deviation of 40 pixels does this, and one of 64 doesn't.

### Stuck pixels
- **An unlisted patch** of 3 or 4 pixels each way looks like a small bead if it's only 10 to 40 times
  the noise, and can now and then hold a faint sample still. So list it, and list any wider patch too.
  An unlisted hot column that's 5 pixels wide and ends inside the frame can hold the shifts back.
- **A brighter patch and a very sharp bead** can still be taken for each other. Such a patch, or a bead
  with a standard deviation of 0.8 pixels, loses about 1 frame in 4,000.
- **Unlisted dead pixels** are harmless at 3% of the frame, but at a tenth they can put shifts 3 pixels
  out.
- **A dense grid of listed pixels** can put shifts 4 pixels out and split the stack, as lines that are
  5 pixels wide and 12 apart do.
- **A list of over four fifths of the pixels** can hold shifts back by a pixel or two.

### Other flaws of the camera
- **Anything sharp that's fixed to the camera** looks like a sample that stays put, unless it has been
  calibrated. That includes offsets that differ from pixel to pixel by as much as the noise. Stuck
  pixels, and offsets of whole rows or columns, are the exceptions.
- **Noise that's smooth across pixels** passes for detail. Smoothing or resampling a frame makes it so,
  as does a camera in which a fifth of each reading bleeds into the next. An empty frame can then start
  a stack, and a faint sample's frames can be rejected as different views.
- **Electrical ripple** of 10 counts can split a clear sample's stack, and ripple of 20 counts can put
  its shifts 3 pixels out. Ripple of 5 counts is harmless.
- **Rows that were lost and read 0** are averaged like any others, and darken that part of the picture.

### Calibrations
A calibration can't notice the first five of these, and the marks that they leave can hold a sample
still or pass for one.
- **Saturated flats** look even, so dust and uneven gains go uncorrected. On a background of 2,000
  photons, that can put shifts 2 pixels out.
- **A change to the camera** calls for a new calibration. That means a change of exposure, gain, offset,
  temperature, binning or readout area, a new hot stripe, or dust that has moved. For example, moved
  dust can put shifts 14 pixels out on a bright background, and a new stripe 6 columns wide holds them
  back. If the offset of a dusty camera moves by 50 counts, empty frames are stacked, though a move of
  10 is harmless.
- **Light in the dark frames, or a sample in the flats,** is taken for part of the camera.
- **A saturated area in a frame that you push** has no marks, so correcting it draws them in. Frames
  that are half saturated can get a stack of their own. A frame that's saturated in all but 16 working
  pixels or fewer is rejected, though.
- **The calibration's own noise** is the same in every frame. So make the flats add up to at least ten
  times the sample's background, as ten flats that are as bright as it do. With a third of that, spots
  of 200 photons on 5,000 are misplaced.
- **The faintest samples** need about a quarter more light if the calibration is from only ten frames
  of each kind. Correcting a shadow raises its noise, so they need more light there too.
- **Some flaws aren't found.** A calibration can't find a field stop that hides over nine tenths of the
  frame, or a pixel that only flickers now and then.

### Time and memory
On one core of an AMD EPYC, a frame takes about 3 ms at 512 × 512, 70 ms at 2048 × 2048 and 2 s at
8192 × 8192. A speck adds up to half to that time. A field stop adds about half, whether it's listed or
found, and a calibration adds about a tenth. A time-lapse adds about a tenth with 8 frames per picture,
and a third with 1.

A sample with only fine detail takes several times as long, and more with a large `max_step`. It takes
0.5 s at 1024 × 1024 if that setting is 100, and **50 s at 2048 × 2048 if it's 65,535.**

Memory peaks at about 50 bytes a pixel, however many frames are stacked. It's 100 with a speck or a
field stop, and 140 with every other row listed. A calibration adds 20 bytes a pixel. A calibrator
holds 24 bytes a pixel, however many frames it's given.

## Work on the code
stacker.stet has the calls that C++ makes, and the rest of the library is in src/.

| In src/ | Its job |
|-|-|
| calibrator, calibration | Measure each pixel from dark and flat frames, and correct its readings |
| dropped | Notice a frame whose pixels nearly all read the same |
| level, noise | Hold raw and corrected readings alike, and say where correcting has raised the noise |
| stuck, window, bridge | Keep listed pixels out of the alignment, by cropping, hiding or filling them in |
| grain, medians | Measure a frame's noise, and what a photon reads |
| cleaning, clumps, strays | Remove unlisted stuck pixels and camera stripes, and keep the photons |
| geometry, plane | Hold positions and images, and filter them |
| mask | Say which pixels of a frame are left out of the alignment |
| detail | Split a frame into bands from fine to coarse, and tell detail from noise |
| search | Follow the best correlation peaks from the coarse bands to the fine ones |
| twins | Take the reference out of a frame, and look for a second image in what's left |
| alignment | Decide whether to trust the best peak |
| scenery | After a jump, check that the dimmer features agree too, and that there are enough |
| specks | Find and hide the few features that are far brighter than the rest |
| mean | Keep a running mean of cleaned frames, and compare a new frame with it |
| dim | Follow the dimmer features from frame to frame, through odd frames and flashes |
| reference, placement | Choose whether the dimmer features or the whole frame place a new one |
| tracker | Tell drift from a jolt or a new view |
| stack | Add up the frames as they came from the camera, or corrected |

The Stet tests are in the .tests files beside the code. The C++ tests are in hosts/cpp/tests/, with one
program for each subject, and the helpers that they share are in its support/ folder. Each program has
a script in test/ that runs it. This checks everything but slow/greatest.sh, which takes about a minute:

    stet prove
    stet test --scripts
