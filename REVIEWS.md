# Reviews

## 2027-01-09, at db60ef3
I called the built library from C++, on simulated frames. About 10,000 drawn sessions had odd sizes,
lists, calibrations, gains, jumps and frames per picture. None panicked, and the means and counts
that I sampled from each picture matched a plain model. So did 300 calibrations with many ties. I
also tried sessions whose answers are known, with stuck pixels, stripes, bleaching, sharp and broad
spots, lattices, particles, jolts and 13 calibrated cameras, and timed frames of up to 8192 × 8192
and 64 × 65,535.

Unless a case says otherwise, frames are 256 × 256 and the settings are the defaults. A pixel reads
Poisson photons on an offset of 100, with read noise of 3. A sample is README.md's clear one, with 100
spots in view (standard deviation 2, peak 100, background 2) and more beyond it. The marker is one
spot (standard deviation 3, peak 3,000) that stays in the middle of the frame. Counts such as "20 of
20" are of drawn samples.

### Bugs, worst first
1. **Just after drift has started a new stack, a marker hides a change of view.**
   - Input: the marker, and a sample that's at (i, 0) in frame i. Frame 65 starts a new stack, since
     the sample has drifted a quarter of the frame. From frame 66 on it's another sample.
   - Right: frames 66 and 67 are rejected as a different view, and 68 starts a stack. README.md says
     that the change is noticed if a clear sample "has held steady for five accepted frames", and this
     one has for 66. See rules 5, 6 and 8 too.
   - Seen: frame 66 is added at (0, 0), and the later ones at (1, 0), (2, 0) and so on. Both samples
     are averaged into one picture, and nothing is rejected (20 of 20). A change at frame 67, 68 or 69
     does the same (59 of 60). One at 65 or 70, or with no marker, is noticed.
2. **With a marker in a small view, a double image is accepted.**
   - Input: 160 × 160, with the marker and 100 spots in view. The sample is still. In frame 10, 40% of
     its light is at (20, 0).
   - Right: frame 10 is rejected as blurred. README.md promises that for a twin of 30% at 8 to 40
     pixels, in a clear sample and a frame of at least 160 pixels each way. See rules 5 and 8 too.
   - Seen: it's added at (0, 0) in 98 of 100, and with 39 spots in 100 of 100. With no marker it's
     always rejected. It's also added at 192 × 192 with 56 spots (31 of 100), and at 256 × 256 inside a
     listed round field stop of radius 90 (99 of 100) or 110 (18 of 100), but not in a whole 256 × 256.
   - A time-lapse makes it likelier. If the first sample creeps 0.3 pixels a frame, frame 10 is always
     rejected with no limit, but is added with 8 frames per picture (92 of 100).
3. **With a calibration, a black frame is accepted if one pixel isn't 0.**
   - Input: a camera with 8 specks of dust (standard deviation 4, depth 30%), calibrated from 16 dark
     frames and 16 flats of 5,000 photons. A still sample's frames 6 to 9 are dropped. They read 0, but
     for a frame counter in pixel (0, 0), which reads 7 to 10.
   - Right: all four have too little detail, and the stack goes on, as happens with no calibration or
     no counter. See SPEC.md's last rule, and rules 3 and 11. README.md only excuses a saturated area.
   - Seen: 6 and 7 are a different view, 8 starts a stack and 9 is added at (0, 0). Good frames 10 and
     11 are then lost, and 12 starts a third stack. So one finished picture holds only black frames
     (20 of 20). If they come first, frame 0 starts a stack and the other three are added.
4. **A large fall in an even background splits a young stack.**
   - Input: a sample that's at (i, 0) in frame i, on a background of 1,000 in frames 0 to 7, and of 2
     from then on, as when the room's light goes off.
   - Right: every frame is added. NOTES.md says that a change in an even background doesn't start a
     stack, and either background alone gives one stack of every frame.
   - Seen: frames 8 and 9, the clearest so far, are rejected for too little detail, and 10 starts a
     new stack (16 of 20). A fall to 200, a fall at frame 30 and a rise are all fine.

### For the owner to decide
README.md or NOTES.md names these gaps. I tried them, and each can spoil a picture with no warning:
- A change of view behind the marker at frame 3 mixes both samples (20 of 20).
- A frame is added with 15% of its rows torn, a twin of 10%, or a twin of 30% that's 60 pixels away.
- Among 10 spots, the marker holds the shifts back, by as much as all 15 pixels of drift (16 of 20).
- So does an unlisted hot column that's 5 pixels wide and ends inside the frame (7 of 12).
- On a background of 2,000, dust that has moved since the calibration puts shifts up to 14 pixels out,
  and saturated flats up to 2.
- With a calibration, frames that are half saturated, or saturated but for one pixel, get a stack of
  their own, as in bug 3.
- If a fifth of each reading bleeds into the next, an empty frame starts a stack (20 of 20).
- Listing a grid of lines that are 5 pixels wide and 12 apart puts shifts 2 pixels out, and splits
  the stack.

Neither names the first two of these, and README.md understates the third:
- A frame whose last 30% of rows were lost, and read 0, is added. It darkens that part of the picture.
- Unlisted dead pixels are harmless at 3% of the frame, but at 10% put shifts up to 3 pixels out.
- With `max_step` at 65,535, a frame of tests.cpp's `fine_texture` takes about 50 s at 2048 × 2048,
  against 1 s by default.

## 2027-01-09, at bed5f11
A second review of the same code, from C++, with the frames, sample and marker of the one above. Its
bugs aren't repeated here. I looked at what one odd frame does to later ones, uneven light, fast creep,
narrow frames, long sessions, threads and memory. Nothing panicked. These gave right answers:
- Bright-field, clipped 8-bit and dense samples, and a clear one over 3,000 frames.
- Double images at 1 frame per picture, after long drift, while bleaching and beside a particle.
- Smears and lost focus behind a marker that has held, and a lasting turn of 1 to 3 degrees.
- Empty frames under 11 kinds of list on 6 cameras, and on 20 calibrated cameras.
- Unlisted patches beside listed pixels or beside each other.
- A stacker handed between threads, and one calibration shared by 200. Memory stayed level over 40,000
  frames whose pictures another thread took.

### Bugs, worst first
1. **With a marker, one bad frame early in a stack misplaces every good frame after it.**
   - Input: the marker, and a sample that's at (i, 0) in frame i, for 30 frames. In frame 3 the
     sample's light is off, and only the marker shows.
   - Right: frames 4 to 29 are added at (4, 0) to (29, 0), as they are with no marker. README.md says
     that "the shifts follow a clear sample", and see rule 8. Its limit on a change of view in the first
     five frames may excuse adding frame 3, but not misplacing the others.
   - Seen: frames 3 and 4 are added at (0, 0), 5 at (1, 0), and so on. Every later frame is 4 pixels
     out from frames 0 to 2, so the picture is doubled, and nothing is rejected (99 of 100). The same
     happens if in frame 3 the sample is jolted by 70 pixels (95 of 100), or blurred by a standard
     deviation of 5 (94 of 100). Frames 1, 2 and 4 do it too, and frame 5 doesn't.
2. **With a marker, one flash of even light does that too, even after the sample has held.**
   - Input: the marker, and a sample that's at (0.3 i, 0) in frame i, for 40 frames. Frame 10 alone has
     a background of 1,500.
   - Right: every frame is added where the sample is, as with no marker (100 of 100). See rule 8.
     NOTES.md also says that a change in an even background doesn't start a stack.
   - Seen: frame 10 is rightly added at (3, 0), but clear frame 11 at (1, 0). All 29 frames after the
     flash are about 2 pixels out, and nothing is rejected (97 of 100). A flash at frame 30, with a
     creep of 0.1, does the same (20 of 20).
   - With a creep of 1, good frames 11 and 12 are rejected and the stack is split (99 of 100). With a
     still sample, another that replaces it at frame 13 is averaged in (17 of 20), although the first
     has held for 13 accepted frames.
3. **Under a smooth beam of light, an empty frame is accepted.**
   - Input: no calibration, and five frames with no sample. The light is 2 photons plus a Gaussian in
     the middle of the frame, with a standard deviation of 40 pixels and a peak of 2,000. From frame 5
     on, that beam lights a sample whose spots are half as bright again as their background.
   - Right: frames 0 to 4 have too little detail, and 5 starts the only stack, as in even light. See
     SPEC.md's last rule, and rule 3. README.md only excuses what's sharp and fixed to the camera. And
     if the beam did count as detail, frames that all show it wouldn't be different views.
   - Seen: frame 0 starts a stack, frames 1 to 6 are each "a different view", and 7 starts another. So
     there's a finished picture of nothing, and two good frames are lost (73 of 100 exactly so). Five
     empty frames start a stack in 20 of 20 if the standard deviation is 31 or 41, or 61 at 512 × 512.
     At 256 × 256, one of 64 is fine.
4. **A sample that creeps within a raised `max_step` loses frames as "a different view".**
   - Input: frames 64 wide and 256 high, a `max_step` of 8, and a sample with 75 spots in view that's at
     (7 i, 0) in frame i.
   - Right: frame 3 has drifted over a quarter of the width, so it starts a new stack, and nothing is
     rejected. NOTES.md says so, and that the search "always reaches twice `max_step`".
   - Seen: frames 3 and 4 are rejected and 5 starts a stack, and so on, which loses two frames in five
     (20 of 20). Half are lost at 256 × 256 with a `max_step` of 60 and a creep of 50, and at 512 × 512
     with 130 and 110. A creep of 40 at 256 × 256 is fine, as is the default `max_step`.

### For the owner to decide
README.md or NOTES.md names these gaps. Each can spoil a picture with no warning:
- Once a sample has bleached behind the marker, frames are still added, up to 17 pixels out (4 of 4).
- Ten fixed spots with a peak of 1,000 pin a clear sample, and hide a change of view (20 of 20). Seven
  don't.
- A drifting lattice is ambiguous alone, but with the marker some frames are added at wrong shifts.
- If the camera's offset moves 50 counts after a calibration with dust, empty frames are stacked (about
  19 of 20). A move of 10 is harmless.
- A hot stripe 6 columns wide that appears after a calibration holds shifts back (19 of 20). With no
  calibration it's harmless.

Neither names these:
- On a steady background of 1,500, the marker pins spots of 100 photons (20 of 20) that stack perfectly
  without it. README.md's limit only mentions spots of under about 30.
- Electrical interference, as a diagonal ripple of 20 counts with a new phase in each frame, puts a
  clear sample's shifts 2 or 3 pixels out (over 70 of 100). At 10 counts it splits about half the
  sessions, and at 5 it's harmless. Its period was 12 pixels along x and y.
- A cosmic ray's track that's about 2 pixels wide lets an empty first frame start a stack (20 of 20).
- With every other row listed, memory peaks at about 140 bytes a pixel, where README.md's most is 100.
