// Tests samples that give only a few photons, in the dark, on cameras of any gain.
#include "support/outcomes.hpp"

constexpr int session_frames = 30;

int frames_stacked(const Spots &spots, double background, const Sensor &camera, Random random) {
  stacker::Stacker stacker({side, side});
  for (int frame = 0; frame < session_frames; frame++) {
    stacker.push(camera.expose(creeping(spots, background, frame), random));
  }
  return frames_followed(stacker);
}

void a_dark_session_stacks_well(const std::string &name, Sensor sensor, double peak, int stuck = 0) {
  expect_to_stack_well(name, session_frames, [&](Random &random) {
    Spots spots = scatter(40, peak, random);
    Sensor camera = sensor.with_stuck_pixels(stuck, side, random);
    return frames_stacked(spots, 0.01, camera, random);
  });
}

// Draws the sample, the background and the gain, which needn't be whole.
void what_stacks_at_a_gain_of_one_stacks_at_any() {
  std::atomic<int> tried{0};
  int lost = sum_over_samples([&](Random &random) {
    int in_view = log_between(10, 100, random);
    Spots spots = scatter(in_view, log_between(2, 6, random), random);
    double background = log_between(0.001, 0.3, random), gain = log_between(1.5, 2500, random);
    if (frames_stacked(spots, background, {1}, random) < 0.9 * session_frames) return false;
    tried++;
    return frames_stacked(spots, background, {gain}, random) < 0.9 * session_frames;
  });

  expect(tried >= samples / 2, "most of the drawn samples stack at a gain of one");
  expect(lost == 0, "no gain loses a sample, but " + std::to_string(lost) + " were lost");
}

void an_empty_dark_view_has_no_detail(const std::string &name, Sensor sensor) {
  int passed = sum_over_samples([&](Random &random) {
    Sensor camera = sensor.with_stuck_pixels(100, side, random);
    stacker::Stacker stacker({side, side});
    for (int frame = 0; frame < session_frames; frame++) {
      stacker::Outcome outcome = stacker.push(camera.expose(Light(side * side, 0.05), random));
      if (letter_of(outcome) != 't') return false;
    }
    return !stacker.picture();
  });

  expect(passed == samples, name + ": an empty view has too little detail");
}

void another_dark_sample_gets_its_own_picture() {
  int passed = sum_over_samples([](Random &random) {
    Spots first = scatter(40, 2, random), second = scatter(40, 2, random);
    stacker::Stacker stacker({side, side});
    for (int frame = 0; frame < session_frames; frame++) {
      stacker.push(Sensor{16}.expose(creeping(frame < 15 ? first : second, 0.01, frame), random));
    }

    std::vector<stacker::Picture> finished = stacker.take_finished();
    return finished.size() == 1 && finished[0].drift.back().frame < 15 &&
           stacker.picture()->drift[0].frame >= 15;
  });

  expect(passed == samples, "another dark sample gets its own picture");
}

int main() {
  a_dark_session_stacks_well("gain 1", {1}, 2);
  a_dark_session_stacks_well("gain 16", {16}, 2);
  a_dark_session_stacks_well("gain 100", {100}, 2);
  a_dark_session_stacks_well("multiplying", multiplying, 4);
  a_dark_session_stacks_well("gain 16 with stuck pixels", {16}, 2, 100);
  what_stacks_at_a_gain_of_one_stacks_at_any();
  an_empty_dark_view_has_no_detail("gain 16", {16});
  an_empty_dark_view_has_no_detail("multiplying", multiplying);
  another_dark_sample_gets_its_own_picture();
  return has_failed;
}
