# Notes

## Rules that must always hold
1. Each pixel of my picture is the average of exactly the accepted frames that covered it, and its
   count says how many those were. So the edges never darken. With a calibration, it's the average of
   their corrected readings.
2. Each accepted frame is in exactly one picture. No picture is empty, has more frames than I set, or
   is handed over twice.
3. A rejected frame leaves my stack as it was, and I'm told why it was rejected.
4. A frame with too little detail to align is never given a shift, on any camera and at any gain. An
   empty frame is never accepted, whichever pixels I list as stuck. Nor is a dropped frame, with a
   calibration or without.
5. Stuck pixels never decide where a frame goes, and what a listed or found pixel reads in a pushed
   frame never changes an outcome or a picture. Marks that a calibration has measured never decide
   where a frame goes either, or pass for detail.
6. A jolted frame, or a frame of another view, is never mixed into my picture. That includes one that
   was jolted during its exposure. When the view changes I get a fresh stack, and the picture that I
   had isn't lost.
7. A sample that can be stacked at one count per photon can be stacked at any higher gain that doesn't
   saturate the camera, with no setting.
8. One bright feature, such as a marker, never outvotes a clear sample on where a frame goes, and
   never hides a new view or a double image.
9. One odd frame never misplaces the good frames that follow it.

Rules 4 to 9 hold within the limits that README.md gives. Those limits make no exception for dropped
frames, for what listed and found pixels read, or for losing a picture.

## Other rules
- A frame is from 64 to 65,535 pixels each way. One of the wrong size is an error, and gets no number.
- Frames are numbered from 0 across all stacks. A shift is counted from its stack's first frame, and
  is positive when the sample has moved right or down.
- Shifts are whole pixels. A picture keeps the view of its first frame, and nothing outside it.
- A listed stuck pixel covers nothing, so it's left out of the average and the count. One that isn't
  listed is ignored while aligning, but is averaged like any other.
- A listed border is aligned as if it had been cropped off, so the limits on drift and on the search
  go by what's inside it. The picture keeps its full size.
- Nothing within 7 pixels of a listed field stop, or of a gap over about 55 pixels each way, is used
  for aligning, as at the frame's edge. With fewer than 1,024 working pixels, no frame has detail.
- A pixel that no frame covered, because only listed stuck pixels saw it, is NaN with a count of 0.
- Stuck pixels that aren't listed are ignored if they stand well out from the noise and from a
  photon's reading, alone or in a patch up to 4 pixels across, anywhere in the frame. A patch may be
  uneven, but has to stand out by about 50 times the noise. A larger or fainter one has to be listed,
  and so do dead pixels that make up much over 3% of the frame.
- Detail is measured against a photon's reading, so gain doesn't make a handful of photons enough.
- When the sample has drifted more than a quarter of the frame's width or height, that frame starts
  a new stack, so long as enough is left in view to align it.
- After a lasting jump, the stack only goes on if its dimmer features agree too, and doubt starts a
  new one. The frames that led up to it are still listed as jolted.
- It also takes three spots or more that show in both views. Spots within about 20 pixels of each
  other count as one, and one that's faint or at the very edge may not count.
- A speck is a feature that's over about three times as bright as the eighth brightest. If a dozen or
  so dimmer ones stand well out from the noise and match the stack, they alone place the frame, and
  a speck may move, come or go. Otherwise the whole frame does, which means the speck.
- Once such dimmer features have held for five accepted frames in a row, a frame that has none of
  them is a different view, even if it shows only the speck. Features that appear around a lone speck
  aren't a new view. The five are counted across stacks, whether one has filled or drift has ended it.
- An accepted frame that lacks them doesn't undo that count, if the next one matches them. A flash
  doesn't interrupt it at all. That's up to four frames in a row with over twice the usual variance.
- Once the dimmer features have moved over half a pixel apart from a speck, it no longer places a
  frame, unless they fade. So a frame without them is a different view, or has too little detail if
  it's too noisy to show them. Both count toward `settle_frames`, so lasting glare starts a new stack.
- If a speck has misplaced a bad frame, the good ones after it may seem to have jumped. They then
  have to settle like any jump, and go on in the same stack.
- If only some of the dimmer features have changed, or they've faded, the frame is still added so
  long as the speck puts it within a pixel of where they do. Among only 10 to 30 spots, the blinking
  of the brightest can now and then cost a frame or start a new stack.
- A rejection is final. The frames that led up to a new stack aren't added to it afterward.
- A frame whose working pixels all read the same, but for 16 at most, has too little detail, whatever
  its corrected readings show. That's what counts as a dropped frame, and it may be a saturated one.
- A frame with no detail doesn't count toward `settle_frames`, and doesn't reset the count. One that
  has too little only where it overlaps the stack does count.
- A sudden, lasting change of focus or contrast starts a new stack, like a new view. So can
  `settle_frames` frames in a row that are smeared or doubled alike. Gradual bleaching doesn't. Nor
  does a change in an even background, except a large fall early in a stack, or glare behind a marker.
- A frame is blurred if its detail, in any direction, has under half the power of recent frames'.
  Over 2.5 times the power is a different view.
- A double image is blurred too. Features that are in pairs in every frame aren't one, but in a
  sample of only a few spots, one spot that moves or appears can be taken for a twin.
- A speck can't vouch for a frame in which several dimmer features have plainly gained or lost twins,
  unless they've been changing in each of the last five frames.
- A double image that comes first looks like a sample of pairs, and starts a stack. The good frames
  after it are a different view, so it ends up alone in a picture of its own.
- The search reaches about a fifth of the frame, up to about 96 pixels, or as few as 12 if the sample
  has only fine detail. It reaches twice `max_step` too, but only while half of what's aligned still
  overlaps the stack's first frame. A longer jump is a different view, and a pattern that repeats
  beyond it isn't ambiguous.
- Detail is judged over the whole frame, and doubt means rejection. So one faint bead in a large
  empty frame is rejected, where a crop around it would be accepted. So is a frame in which one
  straight line outshines all the rest, or a faint one under camera stripes that are many times its
  noise, or one whose only texture is as fine as the pixels.
- Two or three beads that look alike can be ambiguous, if they lie far apart. And a few beads with a
  standard deviation under a pixel lose some frames, since they're so like stuck pixels.
- A lattice can pass for detail in one frame and start the first stack. Later frames are still judged
  against it.

## Rules of frames per picture
- It's from 1 to 65,535, or 0 for no limit, which is the default. Only accepted frames count,
  including the one that started the stack, and each new stack counts from the beginning.
- The frame that fills a stack is reported as usual, and its picture is finished in the same push.
  There's no current picture until the next accepted frame, which is reported as starting a stack.
- Until then, frames are judged against the full stack, and a jolt's shift is counted from its first
  frame. The one that starts the next stack also has to align with itself, like any first frame.
- The frames after that are aligned with the new stack alone, and its drift is counted afresh. But
  if a speck is in view and the first frame was an odd one, the old stack's features place the next.

## Rules of calibration
- A pixel's dark level is the mean of its dark readings, less one highest and one lowest. Its response
  is the same mean of its flat readings, less its dark level. The order of the frames doesn't matter.
- Its sensitivity is its response over the 90th percentile of all responses, or 1 with no flat frames.
- It's found stuck if its sensitivity is under 0.25 or over 4, or if all its dark readings are more
  than the hot margin above the median dark level. The margin is from 0 to 65,535, and 200 by default.
- Counting from 0 in rising order, the median of n values is number n/2, and the 90th percentile is
  number 9n/10, both rounded down.
- A calibration needs 10 dark frames, either no flat frames or 10, and a 90th percentile response of
  100 counts. A refusal says what's wrong and changes nothing.
- Kept values are refused if they have the wrong length, a found pixel is outside the frame, a dark
  level isn't from 0 to 65,535, or a working pixel's sensitivity isn't from 0.25 to 4.
- A stacker keeps its calibration for life, and refuses one of another size.
- A corrected reading is the reading less the dark level, over the sensitivity, both of the camera
  pixel that took it. Frames are aligned and judged by those. Pictures average them, unclipped, to
  0.01 of a count or one part in 100,000, whichever is more.
- Found pixels join the listed ones, and every rule for listed pixels covers them.
- The hot margin is given when the calibration is asked for, so the same frames can be tried with
  another. Asking leaves them in the calibrator.
- Kept found pixels may come in any order, or twice. A found pixel's kept sensitivity may be anything,
  and is read back as it was given.
