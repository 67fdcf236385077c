// Cameras that mark their frames, for the tests of calibrated sessions.
#pragma once

#include <functional>

#include "outcomes.hpp"

// A sensor with marks. It begins with none, and each method that follows `expose` adds some.
struct Marked {
  Sensor sensor = ordinary;
  std::vector<double> offsets = std::vector<double>(side * side, 0);

  // What each pixel's light is multiplied by.
  std::vector<double> factors = std::vector<double>(side * side, 1);
  std::vector<bool> is_hot = std::vector<bool>(side * side, false);

  // The mean photons that a pixel gets with the shutter closed.
  double dark_light = 0;

  Frame expose(const Light &light, Random &random) const {
    Normal normal;
    Frame pixels(light.size());
    for (size_t at = 0; at < light.size(); at++) {
      int photons = quick_poisson(light[at] * factors[at], normal, random);
      double dark = sensor.dark_level(normal, random) + offsets[at];
      pixels[at] = is_hot[at] ? 4000 : sensor.read_pixel(dark, photons, random);
    }
    return pixels;
  }

  Marked &uneven_offsets(Random &random, double deviation = 8) {
    Normal normal(0, deviation);
    for (double &offset : offsets) offset += normal(random);
    return *this;
  }

  // There are 100 scattered ones, and a patch of 8 by 8.
  Marked &hot_pixels(Random &random) {
    for (int i = 0; i < 100; i++) is_hot[random() % (side * side)] = true;
    int corner = random() % (side - 8) * side;
    corner += random() % (side - 8);
    for (int i = 0; i < 64; i++) is_hot[corner + i / 8 * side + i % 8] = true;
    return *this;
  }

  Marked &uneven_gains(Random &random, double deviation = 0.03) {
    Normal normal(1, deviation);
    for (double &factor : factors) factor *= normal(random);
    return *this;
  }

  // Multiplies each pixel's light by what `share` gives for its distance from a point.
  Marked &shade(double x, double y, const std::function<double(double)> &share) {
    for (int at = 0; at < side * side; at++) {
      factors[at] *= share(std::hypot(at % side - x, at / side - y));
    }
    return *this;
  }

  Marked &dust(Random &random, int motes = 8, double depth = 0.3, double radius = 4) {
    std::uniform_real_distribution<double> place(0, side);
    for (int i = 0; i < motes; i++) {
      double x = place(random), y = place(random);
      shade(x, y, [=](double far) { return 1 - depth * std::exp(-0.5 * std::pow(far / radius, 2)); });
    }
    return *this;
  }

  Marked &falloff(double in_corners = 0.5) {
    return shade(127.5, 127.5, [=](double far) {
      return 1 - (1 - in_corners) * far * far / (2 * 127.5 * 127.5);
    });
  }

  Marked &field_stop() {
    return shade(127.5, 127.5, [](double far) { return far > 110 ? 0 : 1; });
  }

  // There are no flat frames if `flat_light` is 0.
  stacker::Calibration calibrate(int frames, double flat_light, Random &random) const {
    stacker::Calibrator calibrator(side, side);
    for (int i = 0; i < frames; i++) {
      calibrator.add_dark(expose(Light(side * side, dark_light), random));
      if (flat_light > 0) calibrator.add_flat(expose(Light(side * side, flat_light), random));
    }
    return calibrator.calibration();
  }

  // Returns whether the pixels that were found are just the hot ones and those that get no light.
  bool is_found_by(const stacker::Calibration &calibration) const {
    std::vector<bool> is_found(side * side);
    for (stacker::Pixel pixel : calibration.found()) is_found[pixel.y * side + pixel.x] = true;
    for (int at = 0; at < side * side; at++) {
      if (is_found[at] != (is_hot[at] || factors[at] == 0)) return false;
    }
    return true;
  }

  // Returns how many of ten empty frames aren't rejected for too little detail.
  int empty_frames_passed(const stacker::Calibration &calibration, double background,
                          Random &random) const {
    stacker::Stacker stacker({side, side}, {}, calibration);
    int passed = 0;
    for (int frame = 0; frame < 10; frame++) {
      passed += letter_of(stacker.push(expose(Light(side * side, background), random))) != 't';
    }
    return passed;
  }
};
