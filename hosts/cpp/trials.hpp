// What the tests of whole sessions share: drawn samples, and cameras that count photons.
#pragma once

#include <algorithm>
#include <cmath>
#include <cstdint>
#include <cstdio>
#include <future>
#include <random>
#include <string>
#include <vector>

#include "draws.hpp"

using Light = std::vector<double>;

constexpr int samples = 20;

inline bool has_failed = false;

inline void expect(bool is_true, const std::string &what) {
  if (is_true) return;
  std::printf("failed: %s\n", what.c_str());
  has_failed = true;
}

// Runs a trial for each sample, and returns the sum of what they give.
template <typename Trial>
int sum_over_samples(Trial trial) {
  std::vector<std::future<int>> results;
  for (int seed = 0; seed < samples; seed++) {
    results.push_back(std::async(std::launch::async, [=]() -> int {
      Random random(seed);
      return trial(random);
    }));
  }
  int sum = 0;
  for (auto &result : results) sum += result.get();
  return sum;
}

struct Sensor {
  double gain, offset = 0, read_noise = 0;

  // If so, each photon's reading is drawn from an exponential distribution whose mean is the gain.
  bool multiplies = false;
  std::vector<int> stuck = {};

  Sensor with_stuck_pixels(int count, int side, Random &random) const {
    Sensor sensor = *this;
    for (int i = 0; i < count; i++) sensor.stuck.push_back(random() % (side * side));
    return sensor;
  }

  std::vector<uint16_t> expose(const Light &light, Random &random) const {
    return read_out(light.size(), [&](size_t at) { return photons(light[at], random); }, random);
  }

  // Reads photons that have already been counted, so that several cameras can see the same ones.
  std::vector<uint16_t> read(const std::vector<uint16_t> &counts, Random &random) const {
    return read_out(counts.size(), [&](size_t at) { return counts[at]; }, random);
  }

  template <typename Count>
  std::vector<uint16_t> read_out(size_t size, Count photons_at, Random &random) const {
    std::exponential_distribution<double> multiplied(1 / gain);
    std::normal_distribution<double> noise;
    std::vector<uint16_t> pixels(size);
    for (size_t at = 0; at < size; at++) {
      double level = offset + (read_noise > 0 ? read_noise * noise(random) : 0);
      for (int left = photons_at(at); left > 0; left--) {
        level += multiplies ? multiplied(random) : gain;
      }
      pixels[at] = std::clamp(std::round(level), 0.0, 65535.0);
    }
    for (int at : stuck) pixels[at] = 65535;
    return pixels;
  }

  // Draws from a Poisson distribution. The standard one writes to a global, which threads share.
  static int photons(double mean, Random &random) {
    if (mean > 500) return photons(mean / 2, random) + photons(mean / 2, random);  // exp underflows.
    int count = 0;
    double chance = std::exp(-mean), rest = fraction(random);
    while ((rest -= chance) >= 0) chance *= mean / ++count;
    return count;
  }
};
