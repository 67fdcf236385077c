# Notes

## Rules that must always hold
1. Each pixel of my picture is the average of exactly the accepted frames that covered it, and its
   count says how many those were. So the edges never darken. With a calibration, it's the average of
   their corrected readings.
2. Each accepted frame is in exactly one picture. No picture is empty, has more frames than I set, or
   is handed over twice.
3. A rejected frame leaves my stack as it was, and I'm told why it was rejected.
4. A frame with too little detail to align is never given a shift, on any camera and at any gain. An
   empty frame is never accepted, whichever pixels I list as stuck. Nor is a dropped frame, with a
   calibration or without.
5. Stuck pixels never decide where a frame goes, and what a listed or found pixel reads in a pushed
   frame never changes an outcome or a picture. Marks that a calibration has measured never decide
   where a frame goes either, or pass for detail.
6. A jolted frame, or a frame of another view, is never mixed into my picture. That includes one that
   was jolted during its exposure. When the view changes I get a fresh stack, and the picture that I
   had isn't lost.
7. A sample that can be stacked at one count per photon can be stacked at any higher gain that doesn't
   saturate the camera, with no setting.
8. One bright feature, such as a marker, never outvotes a clear sample on where a frame goes, and
   never hides a new view or a double image.
9. One odd frame never misplaces the good frames that follow it.

Rules 4 to 9 hold within the limits that README.md gives. Those limits make no exception for dropped
frames, for what listed and found pixels read, or for losing a picture.

## Other rules
These are the ones that neither SPEC.md nor README.md gives.

### Frames, shifts and pictures
- A frame is from 64 to 65,535 pixels each way. One of the wrong size is an error, and gets no number.
- Frames are numbered from 0. A shift is positive when the sample has moved right or down.
- A picture has nothing that was outside the view of its first frame.
- When the sample has drifted more than a quarter of the frame's width or height, that frame starts
  a new stack, so long as enough is left in view to align it.
- A rejection is final. The frames that led up to a jump or a new stack aren't added afterward.
- After a stack has filled, a jolt's shift is still counted from that stack's first frame. Once the
  next stack has started, frames are aligned with it alone. But if a speck is in view and its first
  frame was an odd one, the old stack's features place the second.

### Stuck pixels
- A pixel of the picture that only listed or found pixels saw is NaN, with a count of 0.
- A listed border is aligned as if it had been cropped off, so the limits on drift and on the search
  go by what's inside it. The picture keeps its full size.
- Nothing within 7 pixels of a listed field stop, or of a gap over about 55 pixels each way, is used
  for aligning, as at the frame's edge. With fewer than 1,024 working pixels, no frame has detail.
- Stuck pixels that aren't listed are averaged like any others. They're ignored while aligning if they
  stand well out from the noise and from a photon's reading, alone or in a patch up to 4 pixels across,
  anywhere in the frame. A patch may be uneven, but has to stand out by about 50 times the noise.

### Detail and the search
- Detail is measured against a photon's reading, so gain doesn't make a handful of photons enough.
- Detail is judged over the whole frame, and doubt means rejection. So one faint bead in a large
  empty frame is rejected, where a crop around it would be accepted. So is a frame in which one
  straight line outshines all the rest, or a faint one under camera stripes that are many times its
  noise, or one whose only texture is as fine as the pixels.
- A frame that has too little detail only where it overlaps the stack counts toward `settle_frames`.
- The search reaches about a fifth of the frame, up to about 96 pixels, or as few as 12 if the sample
  has only fine detail. It reaches twice `max_step` too, but only while half of what's aligned still
  overlaps the stack's first frame. A longer jump is a different view, and a pattern that repeats
  beyond it isn't ambiguous.
- Two or three beads that look alike can be ambiguous, if they lie far apart. And a few beads with a
  standard deviation under a pixel lose some frames, since they're so like stuck pixels.
- A lattice can pass for detail in one frame and start the first stack, which later frames are then
  judged against.

### Jumps, blur and double images
- After a lasting jump, the stack only goes on if its dimmer features agree too, and doubt starts a
  new one. In counting the spots that both views show, those within about 20 pixels of each other are
  one, and one that's faint or at the very edge may not count.
- A frame is blurred if its detail, in any direction, has under half the power of recent frames'.
  Over 2.5 times the power is a different view.
- A sudden, lasting change of focus or contrast starts a new stack, like a new view. So can
  `settle_frames` frames in a row that are smeared or doubled alike. Gradual bleaching doesn't. Nor
  does a change in an even background, except a large fall early in a stack, or glare behind a marker.
- Features that are in pairs in every frame aren't a double image. But in a sample of only a few spots,
  one spot that moves or appears can be taken for a twin.
- A double image that comes first looks like a sample of pairs, and starts a stack. The good frames
  after it are a different view, so it ends up alone in a picture of its own.

### Specks
- A speck is over about three times as bright as the eighth brightest feature. If a dozen or so dimmer
  features stand well out from the noise and match the stack, they alone place the frame, and a speck
  may move, come or go. Otherwise the whole frame does, which means the speck.
- Once such dimmer features have held for five accepted frames in a row, a frame that has none of
  them is a different view, even if it shows only the speck. Features that appear around a lone speck
  aren't a new view.
- An accepted frame that lacks them doesn't undo that count, if the next one matches them. A flash
  doesn't interrupt it at all. That's up to four frames in a row with over twice the usual variance.
- Once the dimmer features have moved over half a pixel apart from a speck, it no longer places a
  frame, unless they fade. So a frame without them is a different view, or has too little detail if
  it's too noisy to show them. Both count toward `settle_frames`, so lasting glare starts a new stack.
- If only some of the dimmer features have changed, or they've faded, the frame is still added so
  long as the speck puts it within a pixel of where they do. Among only 10 to 30 spots, the blinking
  of the brightest can now and then cost a frame or start a new stack.
- A speck can't vouch in that way for a frame in which several dimmer features have plainly gained or
  lost twins, unless they've been changing in each of the last five frames.

### Calibration
- A pixel's dark level is the mean of its dark readings, less one highest and one lowest. Its response
  is the same mean of its flat readings, less its dark level.
- Its sensitivity is its response over the 90th percentile of all responses, or 1 with no flat frames.
  It's that percentile which has to be 100 counts.
- Counting from 0 in rising order, the median of n values is number n/2, and the 90th percentile is
  number 9n/10, both rounded down.
- The hot margin is from 0 to 65,535. Asking for a calibration leaves the frames in the calibrator, so
  they can be tried with another margin.
- Kept values are refused if they have the wrong length, a found pixel is outside the frame, a dark
  level isn't from 0 to 65,535, or a working pixel's sensitivity isn't from 0.25 to 4.
- Kept found pixels may come in any order, or twice. A found pixel's kept sensitivity may be anything,
  and is read back as it was given.
- Every rule for listed pixels covers found ones too.
- A picture's mean of corrected readings is right to 0.01 of a count or one part in 100,000, whichever
  is more.
