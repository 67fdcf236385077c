// Tests lasting changes that start a new stack: of focus, of brightness, of view, and by drift.
#include "support/session.hpp"

Spots brightened(Spots spots, double factor) {
  for (Spot &spot : spots) spot.peak *= factor;
  return spots;
}

// The sample is still, and `change` gives what it looks like from frame 6 on.
void a_lasting_change_gives(const std::string &expected, const std::string &name, Spots (*change)(Spots)) {
  expect_of_each_sample(name + " gives " + expected, [&](Random &random) {
    Spots before = wide_sample(random), after = change(before);
    Session session(random);
    session.marker.reset();
    for (int frame = 0; frame < 12; frame++) session.show(frame < 6 ? before : after, {});
    return session.letters == expected ? "" : session.letters;
  });
}

// They read 0, but for the frame's number in the first pixel.
void dropped_frames_dont_interrupt_a_new_view() {
  expect_of_each_sample("a new view settles around two dropped frames", [](Random &random) {
    Spots views[] = {wide_sample(random), wide_sample(random)};
    Session session(random);
    session.marker.reset();
    for (int frame = 0; frame < 12; frame++) {
      Frame dropped(side * side, 0);
      dropped[0] = frame;
      if (frame == 7 || frame == 8) session.push(dropped, std::nullopt);
      else session.show(views[frame >= 6], {});
    }

    return session.letters == "saaaaadttdsa" ? "" : session.letters;
  });
}

// A quarter of the height is 32 pixels, which is only an eighth of the width.
void drift_along_y_is_measured_against_the_height(int step) {
  expect_of_each_sample("a drift of " + std::to_string(step) + " along y starts a stack", [&](Random &random) {
    Spots spots = wide_sample(random);
    Session session(random, {side, side / 2});
    session.marker.reset();
    for (int frame = 0; frame < 20; frame++) session.show(spots, {0, 1.0 * step * frame});
    if (session.letters != "s" + std::string(16, 'a') + "saa") return session.letters;

    stacker_Shift last = session.stacker.take_finished()[0].drift.back().shift;
    return last.y == 16 * step ? "" : "frame 16 is at y = " + std::to_string(last.y);
  });
}

int main() {
  a_lasting_change_gives("saaaaabbsaaa", "lost focus", [](Spots spots) { return defocused(spots, 3); });
  a_lasting_change_gives("saaaaaddsaaa", "twice the light", [](Spots spots) { return brightened(spots, 2); });
  a_lasting_change_gives("saaaaabbsaaa", "half the light", [](Spots spots) { return brightened(spots, 0.5); });
  dropped_frames_dont_interrupt_a_new_view();
  for (int step : {2, -2}) drift_along_y_is_measured_against_the_height(step);
  return has_failed;
}
