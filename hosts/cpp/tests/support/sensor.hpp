// A camera that counts photons, and reads them out with a gain, an offset and noise.
#pragma once

#include <algorithm>
#include <cstdint>
#include <vector>

#include "draws.hpp"

// The mean photons at each pixel, and what a camera reads there, row by row.
using Light = std::vector<double>;
using Frame = std::vector<uint16_t>;

struct Sensor {
  double gain, offset = 0, read_noise = 0;

  // If so, each photon's reading is drawn from an exponential distribution whose mean is the gain.
  bool multiplies = false;
  std::vector<int> stuck = {};

  Sensor with_stuck_pixels(int count, int side, Random &random) const {
    Sensor sensor = *this;
    for (int i = 0; i < count; i++) sensor.stuck.push_back(random() % (side * side));
    return sensor;
  }

  Frame expose(const Light &light, Random &random) const {
    return read_frame(light.size(), [&](size_t at) { return poisson(light[at], random); }, random);
  }

  // Reads photons that have already been counted, so that several cameras can see the same ones.
  Frame read(const Frame &counts, Random &random) const {
    return read_frame(counts.size(), [&](size_t at) { return counts[at]; }, random);
  }

  // Returns what a pixel reads with no light.
  double dark_level(Normal &normal, Random &random) const {
    return offset + (read_noise > 0 ? read_noise * normal(random) : 0);
  }

  uint16_t read_pixel(double dark_level, int photons, Random &random) const {
    double level = dark_level;
    if (multiplies) {
      std::exponential_distribution<double> multiplied(1 / gain);
      for (int i = 0; i < photons; i++) level += multiplied(random);
    } else {
      level += gain * photons;
    }
    return std::clamp(std::round(level), 0.0, 65535.0);
  }

 private:
  template <typename Count>
  Frame read_frame(size_t size, Count photons_at, Random &random) const {
    Normal normal;
    Frame pixels(size);
    for (size_t at = 0; at < size; at++) {
      double dark = dark_level(normal, random);
      pixels[at] = read_pixel(dark, photons_at(at), random);
    }
    for (int at : stuck) pixels[at] = 65535;
    return pixels;
  }
};

const Sensor ordinary{1, 100, 3};
const Sensor multiplying{60, 500, 10, true};
