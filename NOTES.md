# Notes

## Open questions about the spec
- **Does a stuck pixel "cover" the sample?** We say that one on the caller's list doesn't, since it
  sees nothing. It's left out of the average and the count. One that isn't listed is ignored while
  aligning, but is averaged like any other, so that no real reading is dropped on a guess.
- **Should frames be shifted by fractions of a pixel?** We shift by whole pixels, so that an output
  pixel is an exact average of camera readings. That costs about half a pixel of blur each way.
- **How large is a picture?** We keep the view of the stack's first frame. What later frames see
  outside that view isn't kept.

## Rules that must always hold
1. Each pixel of my picture is the average of exactly the accepted frames that covered it, and its
   count says how many those were. So the edges never darken.
2. A rejected frame leaves my stack as it was, and I'm told why it was rejected.
3. A frame with too little detail to align is never given a shift.
4. Stuck camera pixels never decide where a frame goes.
5. A jolted frame, or a frame of another view, is never mixed into my picture.
6. When the view changes I get a fresh stack, and the picture that I had isn't lost.
