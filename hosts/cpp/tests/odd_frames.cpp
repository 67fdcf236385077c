// Tests that one odd frame behind a marker misplaces none of the good frames after it.
#include "support/session.hpp"

// Each of these gives the light of a bad frame, whose sample should have been `at`.
Light dark(const Spots &, Place at) { return light_at({}, at); }
Light jolted(const Spots &spots, Place at) { return light_at(spots, at.plus({70, 0})); }
Light blurred(const Spots &spots, Place at) { return light_at(defocused(spots, 5), at); }

void one_bad_early_frame_misplaces_no_other(int bad, const std::string &fault,
                                            Light (*spoiled)(const Spots &, Place)) {
  std::string name = "frame " + std::to_string(bad) + ", which is " + fault + ", misplaces no other";
  expect_of_each_sample(name, [&](Random &random) {
    Spots spots = wide_sample(random);
    Session session(random);
    for (int frame = 0; frame < 20; frame++) {
      Place at{1.0 * frame, 0};
      if (frame != bad) session.show(spots, at);
      else session.show(spoiled(spots, at), std::nullopt);
    }

    int good_ones_added = session.count("a") - (session.letters[bad] == 'a');
    return session.count("sx") == 1 && good_ones_added >= 16 ? "" : session.letters;
  });
}

// Draws the light of a frame in which something has gone wrong with the sample.
Light any_odd_frame(const Spots &spots, Place at, Random &random) {
  Place far = at.plus(any_step(5, 100, random));
  double share = between(0, 0.7, random);
  switch (random() % 6) {
    case 0: return light_at({}, at);
    case 1: return light_at(spots, far);
    case 2: return light_at(defocused(spots, log_between(2, 10, random)), at);
    case 3: return light_at(wide_sample(random, log_between(10, 200, random)), at);
    case 4: return light_of(spots, 2, {{share, at.x, at.y}});
    default: return light_of(spots, 2, {{share, at.x, at.y}, {1 - share, far.x, far.y}});
  }
}

// It may come before the sample has held or after, and may be the first or last of a picture.
void no_odd_frame_misplaces_the_good_ones() {
  expect_of_each_sample("the good frames after an odd one are in place", [](Random &random) {
    for (int trial = 0; trial < 12; trial++) {
      Spots spots = wide_sample(random);
      Session session(random, any_settings(random));
      session.marker = any_marker(random);
      Place step = any_step(0.2, 3, random);
      int odd = 1 + random() % 6;
      for (int frame = 0; frame <= odd + 5; frame++) {
        Place at = step.times(frame);
        if (frame != odd) session.show(spots, at);
        else session.show(any_odd_frame(spots, at, random), std::nullopt);
      }

      if (session.count("x") > 0 || session.count("sa", odd + 1) < 3 || session.is_split()) return session.letters;
    }
    return std::string();
  });
}

int main() {
  for (int bad : {1, 2, 3, 4}) {
    one_bad_early_frame_misplaces_no_other(bad, "dark", dark);
    one_bad_early_frame_misplaces_no_other(bad, "jolted", jolted);
    one_bad_early_frame_misplaces_no_other(bad, "blurred", blurred);
  }

  no_odd_frame_misplaces_the_good_ones();
  return has_failed;
}
