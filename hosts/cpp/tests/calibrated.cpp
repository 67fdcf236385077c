// Tests the built library on calibrated sessions, each with 20 drawn cameras and samples.
#include "support/marks.hpp"

constexpr int session_frames = 30;

void each_reading_is_corrected_for_the_pixel_that_took_it() {
  const int row = 10 * side;
  Frame dark(side * side, 100), flat(side * side, 1100);
  dark[row + 10] = 140, flat[row + 10] = 640, flat[row + 20] = 349;
  stacker::Calibrator calibrator(side, side);
  for (int i = 0; i < 10; i++) calibrator.add_dark(dark), calibrator.add_flat(flat);
  stacker::Calibration made = calibrator.calibration();
  stacker::Calibration kept(side, side, made.dark_levels(), made.sensitivities(), made.found());

  Random random(1);
  Spots spots = clear_sample(random);
  std::vector<Frame> frames;
  for (double right : {0, 2}) {
    frames.push_back(ordinary.expose(light_of(spots, 2, {{1, right, 0}}), random));
    frames.back()[row + 10] = 130;
  }

  stacker::Stacker stacker({side, side}, {{30, 10}}, made);
  stacker.push(frames[0]);
  stacker::Picture first = stacker.picture().value();
  stacker::Outcome outcome = stacker.push(frames[1]);
  stacker::Picture second = stacker.picture().value();
  expect(text_of(outcome) == "a2", "the second frame is added at (2, 0)");
  expect(second.mean[row + 8] == (first.mean[row + 8] - 20) / 2, "the weak pixel's reading moves with it");

  int wrong = 0;
  for (int at = 0; at < side * side; at++) {
    bool is_stuck = at == row + 20 || at == row + 30;
    wrong += is_stuck ? !std::isnan(first.mean[at]) || first.counts[at] != 0
                      : first.mean[at] != (at == row + 10 ? -20 : frames[0][at] - 100);
    bool is_missed = is_stuck || at == row + 18 || at == row + 28 || at % side >= side - 2;
    wrong += second.counts[at] != (is_missed ? 1 : 2);
  }
  expect(wrong == 0, "each pixel has its mean and its count, but " + std::to_string(wrong) + " don't");

  stacker::Stacker again({side, side}, {{30, 10}}, kept), flickering({side, side}, {{30, 10}}, made);
  for (int i = 0; i < 2; i++) {
    again.push(frames[i]);
    frames[i][row + 20] = i * 65535;
    flickering.push(frames[i]);
  }
  expect(are_identical(second, again.picture().value()), "a kept calibration gives the same picture");
  expect(are_identical(second, flickering.picture().value()), "a found pixel changes no picture");
}

// How the sample and the flat frames are lit, and how many of each there are.
struct Conditions {
  double peak, background, flat_light;
  int calibration_frames = 32, spots = 100;
};

// Also expects just the right pixels to be found, and empty frames to be rejected.
void it_stacks_well(const std::string &name, Conditions conditions, void (*mark)(Marked &, Random &),
                    Sensor sensor = ordinary) {
  std::atomic<int> misfound{0}, passed{0};
  expect_to_stack_well(name, session_frames, [&](Random &random) {
    Marked camera{sensor};
    mark(camera, random);
    stacker::Calibration calibration =
        camera.calibrate(conditions.calibration_frames, conditions.flat_light, random);
    misfound += !camera.is_found_by(calibration);
    passed += camera.empty_frames_passed(calibration, conditions.background, random);

    Spots spots = scatter(conditions.spots, conditions.peak, random);
    stacker::Stacker stacker({side, side}, {}, calibration);
    for (int frame = 0; frame < session_frames; frame++) {
      stacker.push(camera.expose(creeping(spots, conditions.background, frame), random));
    }
    return frames_followed(stacker);
  });

  expect(misfound == 0, name + ": the stuck pixels are found, but not on " + std::to_string(misfound));
  expect(passed == 0, name + ": no empty frame has detail, but " + std::to_string(passed) + " had");
}

// Draws a shadow that's wide or narrow, and soft or sharp. Many have a sensitivity near 0.25, where
// the noise is greatest and the found pixels lie scattered among the working ones.
void cast_any_shadow(Marked &camera, Random &random) {
  double depth = random() % 2 ? log_between(0.4, 0.8, random) : log_between(0.735, 0.76, random);
  double size = log_between(10, 90, random), x = 96 + random() % 64, y = 96 + random() % 64;
  int kind = random() % 4;
  camera.uneven_gains(random).shade(x, y, [=](double far) {
    switch (kind) {
      case 0: return 1 - depth * std::exp(-0.5 * std::pow(far / size, 2));
      case 1: return 1 - depth * (far < size);
      case 2: return 1 - depth * (far > 40 + size);
      default: return 1 - depth * (std::abs(far - size) < size / 4);
    }
  });
}

// Correcting takes a shadow out of the light, but leaves it in the noise.
void a_shadow_is_no_detail_and_hides_no_clear_sample() {
  std::atomic<int> lost{0};
  int passed = sum_over_samples([&](Random &random) {
    int count = 0;
    for (int trial = 0; trial < 4; trial++) {
      Marked camera{trial < 3 ? ordinary : Sensor{16}};
      cast_any_shadow(camera, random);
      stacker::Calibration calibration = camera.calibrate(10, 3000, random);
      count += camera.empty_frames_passed(calibration, log_between(0.01, 30, random), random);

      Spots spots = clear_sample(random);
      stacker::Stacker stacker({side, side}, {}, calibration);
      for (int frame = 0; frame < 8; frame++) stacker.push(camera.expose(creeping(spots, 2, frame), random));
      lost += frames_followed(stacker) != 8;
    }
    return count;
  });

  expect(passed == 0, "no empty frame has detail in a shadow, but " + std::to_string(passed) + " had");
  expect(lost == 0, "a clear sample is followed in a shadow, but " + std::to_string(lost) + " weren't");
}

// The marks are the same in every frame, so they could make any two look alike.
void marks_hide_no_jolt_and_no_change_of_view() {
  int passed = sum_over_samples([](Random &random) {
    Marked camera;
    camera.uneven_offsets(random).hot_pixels(random).uneven_gains(random).dust(random).falloff();
    stacker::Stacker stacker({side, side}, {}, camera.calibrate(10, 10000, random));
    Spots first = clear_sample(random), second = clear_sample(random);
    auto push = [&](const Spots &spots, const std::vector<Stay> &stays) {
      return stacker.push(camera.expose(light_of(spots, 30, stays), random));
    };

    for (int frame = 0; frame < 3; frame++) push(first, still);
    push(first, {{1, 11, -6}});
    push(first, {{0.6, 0, 0}, {0.4, 20, -12}});
    push(first, still);
    for (int frame = 0; frame < 3; frame++) push(second, still);

    std::string reasons;
    for (stacker::RejectedFrame rejected : stacker.rejections()) reasons += letter_of(rejected.reason);
    std::vector<stacker::Picture> finished = stacker.take_finished();
    return reasons == "jbdd" && finished.size() == 1 && finished[0].drift.size() == 4 &&
           stacker.picture()->drift[0].frame == 8;
  });

  expect(passed == samples, "a jolt, a double image and a new view are noticed behind marks");
}

int main() {
  each_reading_is_corrected_for_the_pixel_that_took_it();

  for (int frames : {32, 10}) {
    std::string from = " from " + std::to_string(frames) + " frames";
    it_stacks_well("offsets" + from, {15, 2, 0, frames},
                   [](Marked &camera, Random &random) { camera.uneven_offsets(random); });
    it_stacks_well("gains" + from, {300, 5000, 10000, frames},
                   [](Marked &camera, Random &random) { camera.uneven_gains(random); });
  }

  it_stacks_well("hot pixels", {15, 2, 0},
                 [](Marked &camera, Random &random) { camera.uneven_offsets(random).hot_pixels(random); });
  it_stacks_well("dust", {60, 300, 10000},
                 [](Marked &camera, Random &random) { camera.dust(random).falloff(); });

  std::vector<double> stop = Marked{}.field_stop().factors;
  expect(std::count(stop.begin(), stop.end(), 0) == 27512, "the field stop hides 27,512 pixels");
  it_stacks_well("a field stop", {60, 300, 10000}, [](Marked &camera, Random &) { camera.field_stop(); });
  it_stacks_well("every mark", {60, 300, 10000}, [](Marked &camera, Random &random) {
    camera.uneven_offsets(random).hot_pixels(random).uneven_gains(random);
    camera.dust(random).falloff().field_stop();
  });

  for (int gain : {1, 16, 100}) {
    it_stacks_well(
        "photons at a gain of " + std::to_string(gain), {2, 0.01, 500, 32, 40},
        [](Marked &camera, Random &random) { camera.uneven_gains(random).dark_light = 0.005; },
        Sensor{double(gain)});
  }

  // README.md gives these limits, so change both or neither.
  it_stacks_well("a faint sample and 10 dark frames", {10, 2, 0, 10},
                 [](Marked &camera, Random &random) { camera.uneven_offsets(random); });
  it_stacks_well("10 flat frames as bright as the background", {200, 5000, 5000, 10},
                 [](Marked &camera, Random &random) { camera.uneven_gains(random); });

  marks_hide_no_jolt_and_no_change_of_view();
  a_shadow_is_no_detail_and_hides_no_clear_sample();
  return has_failed;
}
