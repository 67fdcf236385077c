// Tests the built library on sessions with a marker, which mostly stays put over a clear sample.
#include "support/session.hpp"

// Frame 65 has drifted over a quarter of the view, and starts a stack.
void a_new_view_is_noticed_just_after_drift_starts_a_stack(int change) {
  std::string expected = "s" + std::string(64, 'a') + "s" + std::string(change - 66, 'a') + "ddsa";
  expect_of_each_sample("a new view in frame " + std::to_string(change) + " is noticed", [&](Random &random) {
    Spots views[] = {wide_sample(random), wide_sample(random)};
    Session session(random);
    for (int frame = 0; frame < change + 4; frame++) session.show(views[frame >= change], {1.0 * frame, 0});
    return session.letters == expected ? "" : session.letters;
  });
}

// A stack may end because it's full, or the sample has crept or jumped out of its view. The view
// changes in one of the next five frames.
void a_sample_that_has_held_still_has_in_the_next_stack() {
  expect_of_each_sample("a new view is noticed however the last stack ended", [](Random &random) {
    for (int trial = 0; trial < 4; trial++) {
      Spots first = wide_sample(random), second = wide_sample(random);
      Session session(random, trial == 0 ? any_settings(random) : stacker::Settings{side, side});
      session.marker = any_marker(random);
      Place at, step = any_step(2, 3, random);
      auto creep = [&](const Spots &spots, int frames) {
        for (int i = 0; i < frames; i++) session.show(spots, at = at.plus(step));
      };

      creep(first, 5);
      bool jumps = trial == 1;
      if (jumps) {
        while (std::max(std::abs(at.x), std::abs(at.y)) < 55) creep(first, 1);
        at = at.plus(step.times(6));
      }

      while (session.letters.back() != 's' && session.letters.size() < 40) creep(first, 1);
      creep(first, random() % 5);
      int change = session.letters.size(), lost = change - session.count("sa");
      creep(second, 3);
      if (lost != (jumps ? 2 : 0) || session.letters.substr(change) != "dds") return session.letters;
    }
    return std::string();
  });
}

void a_sample_may_appear_around_a_marker() {
  expect_of_each_sample("a sample that appears around a marker joins its stack", [](Random &random) {
    Spots spots = wide_sample(random);
    Session session(random);
    for (int frame = 0; frame < 12; frame++) session.show(frame < 6 ? Spots{} : spots, {});
    if (session.letters != "saaaaaaaaaaa") return session.letters;
    return std::string(has_stayed_put(session.stacker) ? "" : "a shift isn't (0, 0)");
  });
}

void one_bad_early_frame_misplaces_no_other(const std::string &fault, int bad) {
  std::string name = "frame " + std::to_string(bad) + ", which is " + fault + ", misplaces no other";
  expect_of_each_sample(name, [&](Random &random) {
    Spots spots = wide_sample(random);
    Spots spoiled = fault == "dark" ? Spots{} : defocused(spots, fault == "blurred" ? 5 : 0);
    Session session(random);
    for (int frame = 0; frame < 20; frame++) {
      Place at{1.0 * frame, 0};
      if (frame != bad) session.show(spots, at);
      else session.show(light_at(spoiled, at.plus({fault == "jolted" ? 70.0 : 0, 0})), std::nullopt);
    }

    int good_ones_added = session.count("a") - (session.letters[bad] == 'a');
    return session.count("sx") == 1 && good_ones_added >= 16 ? "" : session.letters;
  });
}

// Draws the light of a frame in which something has gone wrong with the sample.
Light any_odd_frame(const Spots &spots, Place at, Random &random) {
  Place far = at.plus(any_step(5, 100, random));
  double share = between(0, 0.7, random);
  switch (random() % 6) {
    case 0: return light_at({}, at);
    case 1: return light_at(spots, far);
    case 2: return light_at(defocused(spots, log_between(2, 10, random)), at);
    case 3: return light_at(wide_sample(random, log_between(10, 200, random)), at);
    case 4: return light_of(spots, 2, {{share, at.x, at.y}});
    default: return light_of(spots, 2, {{share, at.x, at.y}, {1 - share, far.x, far.y}});
  }
}

// It may come before the sample has held or after, and may be the first or last of a picture.
void no_odd_frame_misplaces_the_good_ones() {
  expect_of_each_sample("the good frames after an odd one are in place", [](Random &random) {
    for (int trial = 0; trial < 12; trial++) {
      Spots spots = wide_sample(random);
      Session session(random, any_settings(random));
      session.marker = any_marker(random);
      Place step = any_step(0.2, 3, random);
      int odd = 1 + random() % 6;
      for (int frame = 0; frame <= odd + 5; frame++) {
        Place at = step.times(frame);
        if (frame != odd) session.show(spots, at);
        else session.show(any_odd_frame(spots, at, random), std::nullopt);
      }

      if (session.count("x") > 0 || session.count("sa", odd + 1) < 3 || session.is_split()) return session.letters;
    }
    return std::string();
  });
}

// The rest of the sample is missing, creeps alike, or is new in every frame.
void a_marker_that_creeps_is_followed(const std::string &rest) {
  std::atomic<int> accepted{0};
  expect_of_each_sample("a marker that creeps is followed with the rest " + rest, [&](Random &random) {
    Spots spots = rest == "missing" ? Spots{} : wide_sample(random);
    Session session(random);
    for (int frame = 0; frame < 20; frame++) {
      if (rest == "new") spots = wide_sample(random);
      session.show(spots, {0.3 * frame, 0});
      session.marker->x += 0.3;
    }

    accepted += session.count("sa");
    return session.count("sx") == 1 ? "" : session.letters;
  });

  expect(accepted >= 0.97 * samples * 20, "97% of its frames are accepted with the rest " + rest);
}

int main() {
  for (int change : {66, 67, 68, 69}) a_new_view_is_noticed_just_after_drift_starts_a_stack(change);
  a_sample_that_has_held_still_has_in_the_next_stack();
  a_sample_may_appear_around_a_marker();

  for (const char *fault : {"dark", "jolted", "blurred"}) {
    for (int bad : {1, 2, 3, 4}) one_bad_early_frame_misplaces_no_other(fault, bad);
  }

  no_odd_frame_misplaces_the_good_ones();

  for (const char *rest : {"missing", "clear", "new"}) a_marker_that_creeps_is_followed(rest);
  return has_failed;
}
