// Tests frames that show the sample twice, because it was knocked during the exposure.
#include "support/session.hpp"

// A stack of five good frames of a clear, still sample.
struct StillStack {
  Spots spots;
  Random &random;
  stacker::Stacker stacker{{side, side}};

  StillStack(const Spots &spots, Random &random) : spots(spots), random(random) {
    for (int frame = 0; frame < 5; frame++) push(still);
  }

  stacker::Outcome push(const std::vector<Stay> &stays) {
    return stacker.push(ordinary.expose(light_of(spots, 2, stays), random));
  }

  bool rejects_as_jolted(const std::vector<Stay> &stays) {
    stacker::Picture before = *stacker.picture();
    char letter = letter_of(push(stays));
    stacker::Picture after = *stacker.picture();
    return (letter == 'b' || letter == 'j') && after.mean == before.mean && after.counts == before.counts &&
           text_of(push(still)) == "a0";
  }
};

void a_double_image_is_rejected(const std::string &name, Stay twin) {
  int passed = sum_over_samples([&](Random &random) {
    StillStack stack(clear_sample(random), random);
    return stack.rejects_as_jolted({{1 - twin.share, 0, 0}, twin});
  });

  expect(passed == samples, name + " is rejected, and not just " + std::to_string(passed) + " times");
}

void a_single_image_is_added(const std::string &name, const std::vector<Stay> &stays) {
  int passed = sum_over_samples([&](Random &random) {
    StillStack stack(clear_sample(random), random);
    return letter_of(stack.push(stays)) == 'a';
  });

  expect(passed == samples, name + " is added");
}

Spots in_pairs(const Spots &spots) {
  Spots pairs = spots;
  for (Spot spot : spots) pairs.push_back({spot.x + 12, spot.y, spot.peak * 2 / 3});
  return pairs;
}

void a_sample_of_pairs_isnt_jolted() {
  int passed = sum_over_samples([](Random &random) {
    StillStack stack(in_pairs(clear_sample(random)), random);
    for (int frame = 5; frame < 7; frame++) stack.push(still);
    return drift_of(stack.stacker).size() == 7 && has_stayed_put(stack.stacker);
  });

  expect(passed == samples, "a sample of pairs forms one stack");
}

// Draws an exposure in which 30% to 70% of the light is 8 to 40 pixels from the rest.
std::vector<Stay> knocked(Random &random) {
  double share = random() % 2 ? 0.3 : between(0.3, 0.7, random);
  double distance = std::clamp(between(0, 48, random), 8.0, 40.0);
  double along = random() % 2 ? distance : -distance, aside = between(-distance, distance, random);
  Stay twin = random() % 2 ? Stay{share, along, aside} : Stay{share, aside, along};
  return {{1 - share, 0, 0}, twin};
}

void every_knock_within_the_limit_is_rejected() {
  int missed = sum_over_samples([](Random &random) {
    Spots spots = clear_sample(random);
    int count = 0;
    for (bool is_paired : {false, true}) {
      StillStack stack(is_paired ? in_pairs(spots) : spots, random);
      for (int knock = 0; knock < 6; knock++) count += !stack.rejects_as_jolted(knocked(random));
      count += !stack.rejects_as_jolted({{0.7, 0, 0}, {0.3, 12, 0}});
    }
    return count;
  });

  expect(missed == 0, "every knock is rejected, but " + std::to_string(missed) + " weren't");
}

// Frames that were doubled in different ways don't agree, so they aren't taken for a new view.
void a_ringing_bench_doesnt_end_the_stack() {
  int passed = sum_over_samples([](Random &random) {
    StillStack stack(clear_sample(random), random);
    for (Stay twin : {Stay{0.3, 30, 4}, {0.3, -22, -3}, {0.3, 15, 2}, {0.3, -9, 0}}) {
      if (!is_rejected(stack.push({{0.7, 0, 0}, twin}))) return false;
    }
    return text_of(stack.push(still)) == "a0";
  });

  expect(passed == samples, "a ringing bench doesn't end the stack");
}

// Nothing shows that it was knocked until a good frame comes.
void a_knocked_first_frame_is_left_by_itself() {
  int passed = sum_over_samples([](Random &random) {
    Spots spots = clear_sample(random);
    stacker::Stacker stacker({side, side});
    for (int frame = 0; frame < 5; frame++) {
      stacker.push(ordinary.expose(light_of(spots, 2, frame ? still : knocked(random)), random));
    }

    std::vector<stacker::Picture> finished = stacker.take_finished();
    return stacker.picture()->drift[0].frame > 0 && (finished.empty() || finished[0].drift.size() == 1);
  });

  expect(passed == samples, "good frames aren't mixed with a knocked first one");
}

void one_knock_is_rejected_behind_a_marker(const std::string &view, stacker::Settings settings,
                                           const List &listed, double creep = 0) {
  expect_of_each_sample("a double image is rejected " + view, [&](Random &random) {
    Spots spots = wide_sample(random, 100 * std::pow(1.0 * side / settings.width, 2));
    Session session(random, settings, listed);
    for (int frame = 0; frame < 13; frame++) {
      double x = creep * frame, share = frame == 10 ? 0.4 : 0;
      session.show(light_of(spots, 2, {{1 - share, x, 0}, {share, x + 20, 0}}), Place{x, 0});
    }

    return session.letters[10] == 'b' && session.count("sa") == 12 && !session.is_split() ? "" : session.letters;
  });
}

// These are the double images that README.md promises to reject. One that comes first can't be told
// from a sample of pairs, but then no good frame may join it.
void no_marker_hides_a_double_image() {
  expect_of_each_sample("a marker hides no double image", [](Random &random) {
    for (int trial = 0; trial < 20; trial++) {
      int size = trial % 2 ? 160 + random() % 2 * (random() % 97) : side;
      Spots spots = wide_sample(random, log_between(100, 250, random));
      Session session(random, any_settings(random, size),
                      trial % 4 == 0 ? field_stop(between(90, 130, random)) : List{});
      session.marker = any_marker(random);
      session.marker->x = between(60, 196, random), session.marker->y = between(60, 196, random);
      Place step = any_step(0.01, 1, random), twin = any_step(8, 40, random);
      int odd = random() % 8;
      double share_in_twin = between(0.3, 0.7, random);
      for (int frame = 0; frame <= odd + 1; frame++) {
        Place at = step.times(frame), far = at.plus(twin);
        double share = frame == odd ? share_in_twin : 0;
        session.show(light_of(spots, 2, {{1 - share, at.x, at.y}, {share, far.x, far.y}}), at);
      }

      // With a marker or without, one whose light is mostly beyond the search is a different view.
      char letter = session.letters[odd];
      bool is_rejected = letter == 'b' || (letter == 'd' && share_in_twin > 0.6);
      bool is_right = odd == 0 ? session.count("ax") == 0 : is_rejected && session.count("sa") == odd + 1;
      if (!is_right) return session.letters;
    }
    return std::string();
  });
}

// Among the few spots of a small view, one that appears can match another that was there.
void blinking_is_no_double_image() {
  int lost = sum_over_samples([](Random &random) {
    int count = 0;
    for (int size : {112, 160, 160}) {
      Session session(random, {size, size});
      double in_view = between(30, 80, random);
      for (int frame = 0; frame < 20; frame++) session.show(wide_sample(random, in_view), {});
      count += 20 - session.count("sa");
    }
    return count;
  });

  // About one frame in 2,500 has several that match by chance.
  expect(lost <= 2, "spots that are new in each frame cost few, but " + std::to_string(lost) + " were lost");
}

int main() {
  a_double_image_is_rejected("40% at (12, 0)", {0.4, 12, 0});
  a_double_image_is_rejected("30% at (12, 0)", {0.3, 12, 0});
  a_double_image_is_rejected("30% at (-8, 8)", {0.3, -8, 8});
  a_double_image_is_rejected("50% at (12, 0)", {0.5, 12, 0});
  a_single_image_is_added("a frame that's 15% dimmer", {{0.85, 0, 0}});
  a_single_image_is_added("a frame that crept a pixel", {{0.5, 0, 0}, {0.5, 1, 0}});
  a_sample_of_pairs_isnt_jolted();
  every_knock_within_the_limit_is_rejected();
  a_ringing_bench_doesnt_end_the_stack();
  a_knocked_first_frame_is_left_by_itself();

  one_knock_is_rejected_behind_a_marker("in a small frame", {160, 160}, {});
  one_knock_is_rejected_behind_a_marker("inside a field stop", {side, side}, field_stop(90));
  one_knock_is_rejected_behind_a_marker("in a time-lapse", {160, 160, 4, 3, 8}, {}, 0.3);
  no_marker_hides_a_double_image();
  blinking_is_no_double_image();
  return has_failed;
}
