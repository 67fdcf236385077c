// A simulated microscope, which stands in for the acquisition program's camera.
#pragma once

#include <algorithm>
#include <cmath>
#include <random>
#include <vector>

#include "stacker.hpp"

// Curved filaments and round beads, scattered over the view and beyond it.
class Sample {
 public:
  // `photons` is roughly what a pixel on a filament collects in one exposure.
  Sample(int width, int height, double photons, unsigned seed) : width_(width), height_(height) {
    std::mt19937 random(seed);
    auto below = [&](double limit) { return limit * random() / 4294967296.0; };
    for (int i = 0; i < width * height / 900; i++) {
      double x = below(1.6 * width) - 0.3 * width, y = below(1.6 * height) - 0.3 * height;
      if (i % 4 != 0) {
        spots_.push_back({x, y, 1.5 + below(1.5), photons * (1 + below(1.5))});
        continue;
      }
      double heading = below(6.283), turn = below(0.06) - 0.03;
      for (int step = 0; step < 70; step++, heading += turn) {
        spots_.push_back({x += std::cos(heading), y += std::sin(heading), 1.5, photons / 3.8});
      }
    }
  }

  // The mean photons at each pixel once the sample has moved by (right, down), and slid a further
  // `smear` pixels sideways during the exposure.
  std::vector<float> light(double right, double down, int smear = 0) const {
    std::vector<float> levels(size_t(width_) * height_, 0);
    for (int step = 0; step <= smear; step++) {
      for (const Spot &spot : spots_) {
        double x = spot.x + right + step - smear / 2.0;
        draw({x, spot.y + down, spot.radius, spot.photons / (smear + 1)}, levels);
      }
    }
    return levels;
  }

 private:
  struct Spot {
    double x, y, radius, photons;
  };

  void draw(const Spot &spot, std::vector<float> &levels) const {
    double reach = 4 * spot.radius;
    for (int y = std::max(0.0, spot.y - reach); y < std::min<double>(height_, spot.y + reach); y++) {
      for (int x = std::max(0.0, spot.x - reach); x < std::min<double>(width_, spot.x + reach); x++) {
        double squared = (x - spot.x) * (x - spot.x) + (y - spot.y) * (y - spot.y);
        levels[size_t(y) * width_ + x] +=
            spot.photons * std::exp(-squared / (2 * spot.radius * spot.radius));
      }
    }
  }

  int width_, height_;
  std::vector<Spot> spots_;
};

// Adds stray light, photon noise, read noise and an offset. One pixel in 500 is stuck at white.
class Camera {
 public:
  static constexpr double offset = 100, stray_light = 2, gain = 4, read_noise = 3;

  Camera(int width, int height, unsigned seed) : width_(width), random_(seed) {
    for (int i = 0; i < width * height / 500; i++) {
      stuck_.push_back({int64_t(random_() % width), int64_t(random_() % height)});
    }
  }

  const std::vector<stacker::Pixel> &stuck() const { return stuck_; }

  std::vector<uint16_t> expose(const std::vector<float> &light) {
    std::vector<uint16_t> pixels(light.size());
    std::normal_distribution<double> noise(0, read_noise);
    for (size_t at = 0; at < light.size(); at++) {
      int photons = std::poisson_distribution<int>(light[at] + stray_light)(random_);
      pixels[at] = std::clamp(std::round(offset + gain * photons + noise(random_)), 0.0, 65535.0);
    }
    for (stacker::Pixel pixel : stuck_) pixels[pixel.y * width_ + pixel.x] = 65535;
    return pixels;
  }

 private:
  int width_;
  std::mt19937 random_;
  std::vector<stacker::Pixel> stuck_;
};

// A camera whose pixels have uneven offsets and gains, with dust in front of them.
class DustyCamera {
 public:
  DustyCamera(int width, int height, unsigned seed) : camera_(width, height, seed) {
    std::mt19937 random(seed + 1);
    std::normal_distribution<double> normal;
    for (int at = 0; at < width * height; at++) {
      offsets_.push_back(random() % 60);
      gains_.push_back(1 + 0.03 * normal(random));
    }

    for (int mote = 0; mote < 8; mote++) {
      int x = random() % width, y = random() % height;
      for (int at = 0; at < width * height; at++) {
        gains_[at] *= 1 - 0.3 * std::exp(-std::pow(std::hypot(at % width - x, at / width - y), 2) / 32);
      }
    }
  }

  std::vector<uint16_t> expose(std::vector<float> light) {
    for (size_t at = 0; at < light.size(); at++) light[at] *= gains_[at];
    std::vector<uint16_t> pixels = camera_.expose(light);
    for (size_t at = 0; at < pixels.size(); at++) pixels[at] = std::min(pixels[at] + offsets_[at], 65535);
    return pixels;
  }

  std::vector<uint16_t> dark_frame() { return expose(std::vector<float>(gains_.size(), 0)); }
  std::vector<uint16_t> flat_frame() { return expose(std::vector<float>(gains_.size(), 5000)); }

 private:
  Camera camera_;
  std::vector<int> offsets_;
  std::vector<double> gains_;
};
