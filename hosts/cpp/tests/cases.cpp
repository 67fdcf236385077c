// Tests the built library on hard sessions of 256 by 256 frames, each with 20 drawn samples.
#include <algorithm>
#include <atomic>
#include <cmath>
#include <cstdio>
#include <random>

#include "support/outcomes.hpp"

constexpr int session_frames = 30;

int frames_stacked(const Spots &spots, double background, const Sensor &camera,
                   Random random) {
  stacker::Stacker stacker({side, side});
  for (int frame = 0; frame < session_frames; frame++) {
    stacker.push(camera.expose(creeping(spots, background, frame), random));
  }
  return frames_followed(stacker);
}

void a_dark_session_stacks_well(const std::string &name, Sensor sensor, double peak, int stuck = 0) {
  expect_to_stack_well(name, session_frames, [&](Random &random) {
    Spots spots = scatter(40, peak, random);
    Sensor camera = sensor.with_stuck_pixels(stuck, side, random);
    return frames_stacked(spots, 0.01, camera, random);
  });
}

// Draws the sample, the background and the gain, which needn't be whole.
void what_stacks_at_a_gain_of_one_stacks_at_any() {
  std::atomic<int> tried{0};
  int lost = sum_over_samples([&](Random &random) {
    int in_view = log_between(10, 100, random);
    Spots spots = scatter(in_view, log_between(2, 6, random), random);
    double background = log_between(0.001, 0.3, random), gain = log_between(1.5, 2500, random);
    if (frames_stacked(spots, background, {1}, random) < 0.9 * session_frames) return false;
    tried++;
    return frames_stacked(spots, background, {gain}, random) < 0.9 * session_frames;
  });

  expect(tried >= samples / 2, "most of the drawn samples stack at a gain of one");
  expect(lost == 0, "no gain loses a sample, but " + std::to_string(lost) + " were lost");
}

void an_empty_dark_view_has_no_detail(const std::string &name, Sensor sensor) {
  int passed = sum_over_samples([&](Random &random) {
    Sensor camera = sensor.with_stuck_pixels(100, side, random);
    stacker::Stacker stacker({side, side});
    for (int frame = 0; frame < session_frames; frame++) {
      stacker::Outcome outcome = stacker.push(camera.expose(Light(side * side, 0.05), random));
      if (letter_of(outcome) != 't') return false;
    }
    return !stacker.picture();
  });

  expect(passed == samples, name + ": an empty view has too little detail");
}

void another_dark_sample_gets_its_own_picture() {
  int passed = sum_over_samples([](Random &random) {
    Spots first = scatter(40, 2, random), second = scatter(40, 2, random);
    stacker::Stacker stacker({side, side});
    for (int frame = 0; frame < session_frames; frame++) {
      stacker.push(Sensor{16}.expose(creeping(frame < 15 ? first : second, 0.01, frame), random));
    }

    std::vector<stacker::Picture> finished = stacker.take_finished();
    return finished.size() == 1 && finished[0].drift.back().frame < 15 &&
           stacker.picture()->drift[0].frame >= 15;
  });

  expect(passed == samples, "another dark sample gets its own picture");
}

// Draws strokes, from round spots to fibers that cross the view, which lie more or less side by side.
Spots strokes(Random &random) {
  double heading = between(0, 3.14, random), spread = between(0.3, 0.6, random);
  double peak = between(15, 40, random);
  double length = std::min(between(-20, 400, random), 200.0);
  Spots spots;
  for (Spot middle : scatter(20, peak, random)) {
    double turned = heading + between(-spread, spread, random);
    spots.push_back(middle);
    for (double along = 2; along < length / 2; along += 2) {
      for (double to : {along, -along}) {
        spots.push_back({middle.x + to * std::cos(turned), middle.y + to * std::sin(turned), peak});
      }
    }
  }
  return spots;
}

void a_clear_sample_of_any_shape_is_placed_to_a_pixel() {
  std::atomic<int> misplaced{0};
  int added = sum_over_samples([&](Random &random) {
    int count = 0;
    for (int sample = 0; sample < 4; sample++) {
      Spots spots = strokes(random);
      stacker::Stacker stacker({side, side});
      for (int frame = 0, first = 0; frame < 10; frame++) {
        stacker::Outcome outcome = stacker.push(ordinary.expose(creeping(spots, 2, frame), random));
        if (letter_of(outcome) == 's') first = frame;
        if (letter_of(outcome) != 'a') continue;
        count++;
        misplaced += !is_within_a_pixel(outcome.added, usual_creep.times(frame - first));
      }
    }
    return count;
  });

  expect(misplaced == 0, "strokes are placed to a pixel, but " + std::to_string(misplaced) + " weren't");
  expect(added >= 0.8 * samples * 4 * 9,
         "80% of their frames are added, and not just " + std::to_string(added));
}

// Draws the listed blocks and lines, and the strength of the camera's stripes, up to three times the
// noise. An empty view comes first, and then a faint sample.
void listed_pixels_dont_sway_a_striped_camera() {
  int wrong = sum_over_samples([](Random &random) {
    int count = 0;
    for (int trial = 0; trial < 3; trial++) {
      std::vector<stacker::Pixel> listed;
      for (int blocks = 1 + random() % 4; blocks > 0; blocks--) {
        int wide = 1 + random() % 50, tall = 1 + random() % 50;
        int left = random() % (side - wide), top = random() % (side - tall);
        for (int i = 0; i < wide * tall; i++) listed.push_back({left + i % wide, top + i / wide});
      }

      std::normal_distribution<double> stripe(0, 1 + random() % 16);
      std::vector<int> offsets(2 * side);
      for (int &offset : offsets) offset = stripe(random);
      auto expose = [&](const Light &light) {
        Frame pixels = Sensor{1, 500, 3}.expose(light, random);
        for (int at = 0; at < side * side; at++) {
          pixels[at] += offsets[at % side] + offsets[side + at / side];
        }
        return pixels;
      };

      Spots spots = scatter(100, 30, random);
      stacker::Stacker stacker({side, side}, listed);
      count += !is_rejected(stacker.push(expose(Light(side * side, 20))));
      stacker.push(expose(light_of(spots, 20, {{1, 0, 0}})));
      for (int frame = 1; frame < 6; frame++) {
        Stay crept{1, 1.0 * frame, -1.0 * frame};
        stacker::Outcome outcome = stacker.push(expose(light_of(spots, 20, {crept})));
        count += text_of(outcome) != added_at(frame, -frame);
      }
    }
    return count;
  });

  expect(wrong == 0, "listed pixels sway no frame, but " + std::to_string(wrong) + " went wrong");
}

// The stage jumps, and stays. Each view has dim or clear spots of uneven brightness, and up to three
// specks that are up to 100 times as bright. The specks line up, whether or not the rest does.
void a_jump_only_goes_on_in_the_same_view() {
  std::atomic<int> split{0};
  int mixed = sum_over_samples([&](Random &random) {
    int count = 0;
    for (int trial = 0; trial < 4; trial++) {
      double peak = log_between(20, 100, random);
      Spots specks(random() % 4);
      for (Spot &speck : specks) {
        speck = {log_between(60, 190, random), log_between(60, 190, random), peak * log_between(5, 100, random)};
      }
      auto draw_view = [&, in_view = log_between(20, 200, random)] {
        Spots spots = scatter(in_view, peak, random);
        for (Spot &spot : spots) spot.peak *= log_between(0.5, 2, random);
        spots.insert(spots.end(), specks.begin(), specks.end());
        return spots;
      };

      Spots first = draw_view(), second = draw_view();
      Stay jumped{1, log_between(6, 40, random), 20 - log_between(1, 40, random)};
      auto goes_on_with = [&](const Spots &spots) {
        stacker::Stacker stacker({side, side});
        for (int frame = 0; frame < 5; frame++) {
          Light light = frame < 2 ? light_of(first, 2, {{1, 0, 0}}) : light_of(spots, 2, {jumped});
          stacker.push(ordinary.expose(light, random));
        }
        std::vector<stacker::DriftPoint> drift = stacker.picture()->drift;
        return drift.front().frame < 2 && drift.back().frame >= 2;
      };
      split += !goes_on_with(first);
      count += goes_on_with(second);
    }
    return count;
  });

  expect(mixed == 0, "no picture mixes two views, but " + std::to_string(mixed) + " did");
  expect(split == 0, "a view that jumped goes on, but " + std::to_string(split) + " didn't");
}

// A stack of five good frames of a clear, still sample.
struct StillStack {
  Spots spots;
  Random &random;
  stacker::Stacker stacker{{side, side}};

  StillStack(const Spots &spots, Random &random) : spots(spots), random(random) {
    for (int frame = 0; frame < 5; frame++) push(still);
  }

  stacker::Outcome push(const std::vector<Stay> &stays) {
    return stacker.push(ordinary.expose(light_of(spots, 2, stays), random));
  }

  bool rejects_as_jolted(const std::vector<Stay> &stays) {
    stacker::Picture before = *stacker.picture();
    char letter = letter_of(push(stays));
    stacker::Picture after = *stacker.picture();
    return (letter == 'b' || letter == 'j') && after.mean == before.mean && after.counts == before.counts &&
           text_of(push(still)) == "a0";
  }
};

void a_double_image_is_rejected(const std::string &name, Stay twin) {
  int passed = sum_over_samples([&](Random &random) {
    StillStack stack(clear_sample(random), random);
    return stack.rejects_as_jolted({{1 - twin.share, 0, 0}, twin});
  });

  expect(passed == samples, name + " is rejected, and not just " + std::to_string(passed) + " times");
}

void a_single_image_is_added(const std::string &name, const std::vector<Stay> &stays) {
  int passed = sum_over_samples([&](Random &random) {
    StillStack stack(clear_sample(random), random);
    return letter_of(stack.push(stays)) == 'a';
  });

  expect(passed == samples, name + " is added");
}

Spots in_pairs(const Spots &spots) {
  Spots pairs = spots;
  for (Spot spot : spots) pairs.push_back({spot.x + 12, spot.y, spot.peak * 2 / 3});
  return pairs;
}

void a_sample_of_pairs_isnt_jolted() {
  int passed = sum_over_samples([](Random &random) {
    StillStack stack(in_pairs(clear_sample(random)), random);
    for (int frame = 5; frame < 7; frame++) stack.push(still);
    return drift_of(stack.stacker).size() == 7 && has_stayed_put(stack.stacker);
  });

  expect(passed == samples, "a sample of pairs forms one stack");
}

// Draws an exposure in which 30% to 70% of the light is 8 to 40 pixels from the rest.
std::vector<Stay> knocked(Random &random) {
  double share = random() % 2 ? 0.3 : between(0.3, 0.7, random);
  double distance = std::clamp(between(0, 48, random), 8.0, 40.0);
  double along = random() % 2 ? distance : -distance, aside = between(-distance, distance, random);
  Stay twin = random() % 2 ? Stay{share, along, aside} : Stay{share, aside, along};
  return {{1 - share, 0, 0}, twin};
}

void every_knock_within_the_limit_is_rejected() {
  int missed = sum_over_samples([](Random &random) {
    Spots spots = clear_sample(random);
    int count = 0;
    for (bool is_paired : {false, true}) {
      StillStack stack(is_paired ? in_pairs(spots) : spots, random);
      for (int knock = 0; knock < 6; knock++) count += !stack.rejects_as_jolted(knocked(random));
      count += !stack.rejects_as_jolted({{0.7, 0, 0}, {0.3, 12, 0}});
    }
    return count;
  });

  expect(missed == 0, "every knock is rejected, but " + std::to_string(missed) + " weren't");
}

// Frames that were doubled in different ways don't agree, so they aren't taken for a new view.
void a_ringing_bench_doesnt_end_the_stack() {
  int passed = sum_over_samples([](Random &random) {
    StillStack stack(clear_sample(random), random);
    for (Stay twin : {Stay{0.3, 30, 4}, {0.3, -22, -3}, {0.3, 15, 2}, {0.3, -9, 0}}) {
      if (!is_rejected(stack.push({{0.7, 0, 0}, twin}))) return false;
    }
    return text_of(stack.push(still)) == "a0";
  });

  expect(passed == samples, "a ringing bench doesn't end the stack");
}

// Nothing shows that it was knocked until a good frame comes.
void a_knocked_first_frame_is_left_by_itself() {
  int passed = sum_over_samples([](Random &random) {
    Spots spots = clear_sample(random);
    stacker::Stacker stacker({side, side});
    for (int frame = 0; frame < 5; frame++) {
      stacker.push(ordinary.expose(light_of(spots, 2, frame ? still : knocked(random)), random));
    }

    std::vector<stacker::Picture> finished = stacker.take_finished();
    return stacker.picture()->drift[0].frame > 0 && (finished.empty() || finished[0].drift.size() == 1);
  });

  expect(passed == samples, "good frames aren't mixed with a knocked first one");
}

int main() {
  a_dark_session_stacks_well("gain 1", {1}, 2);
  a_dark_session_stacks_well("gain 16", {16}, 2);
  a_dark_session_stacks_well("gain 100", {100}, 2);
  a_dark_session_stacks_well("multiplying", multiplying, 4);
  a_dark_session_stacks_well("gain 16 with stuck pixels", {16}, 2, 100);
  what_stacks_at_a_gain_of_one_stacks_at_any();
  an_empty_dark_view_has_no_detail("gain 16", {16});
  an_empty_dark_view_has_no_detail("multiplying", multiplying);
  another_dark_sample_gets_its_own_picture();
  a_clear_sample_of_any_shape_is_placed_to_a_pixel();
  listed_pixels_dont_sway_a_striped_camera();
  a_jump_only_goes_on_in_the_same_view();

  a_double_image_is_rejected("40% at (12, 0)", {0.4, 12, 0});
  a_double_image_is_rejected("30% at (12, 0)", {0.3, 12, 0});
  a_double_image_is_rejected("30% at (-8, 8)", {0.3, -8, 8});
  a_double_image_is_rejected("50% at (12, 0)", {0.5, 12, 0});
  a_single_image_is_added("a frame that's 15% dimmer", {{0.85, 0, 0}});
  a_single_image_is_added("a frame that crept a pixel", {{0.5, 0, 0}, {0.5, 1, 0}});
  a_sample_of_pairs_isnt_jolted();
  every_knock_within_the_limit_is_rejected();
  a_ringing_bench_doesnt_end_the_stack();
  a_knocked_first_frame_is_left_by_itself();
  return has_failed;
}
