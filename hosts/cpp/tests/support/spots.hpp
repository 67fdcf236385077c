// Samples of round spots, and the light that they give.
#pragma once

#include "sensor.hpp"

// Frames have this many pixels each way, unless a test says otherwise.
constexpr int side = 256;

// `radius` is its standard deviation.
struct Spot {
  double x, y, peak, radius = 2;
};

using Spots = std::vector<Spot>;

// The spots reach a quarter of a frame beyond the view, each way.
inline Spots scatter(int in_view, double peak, Random &random) {
  std::uniform_real_distribution<double> place(-side / 4, side + side / 4);
  Spots spots(in_view * 9 / 4);
  for (Spot &spot : spots) spot = {place(random), place(random), peak};
  return spots;
}

// This is what README.md calls a clear sample.
inline Spots clear_sample(Random &random) { return scatter(100, 100, random); }

// A clear sample that reaches a whole frame beyond the view, so that it can drift far.
inline Spots wide_sample(Random &random, double in_view = 100) {
  std::uniform_real_distribution<double> place(-side, 2 * side);
  Spots spots(9 * in_view);
  for (Spot &spot : spots) spot = {place(random), place(random), 100};
  return spots;
}

inline Spots with(Spots spots, Spot speck) {
  spots.push_back(speck);
  return spots;
}

// Each spot keeps its light.
inline Spots defocused(Spots spots, double deviation) {
  for (Spot &spot : spots) {
    double radius = std::hypot(spot.radius, deviation);
    spot.peak *= std::pow(spot.radius / radius, 2);
    spot.radius = radius;
  }
  return spots;
}

struct Place {
  double x = 0, y = 0;

  Place plus(Place other) const { return {x + other.x, y + other.y}; }
  Place times(double factor) const { return {factor * x, factor * y}; }
};

// A share of the exposure, and where the sample was during it.
struct Stay {
  double share, x, y;
};

const std::vector<Stay> still{{1, 0, 0}};

// The square that light falls on. A spot lights it for `reach` times its radius, each way.
struct Canvas {
  int size = side;
  double reach = 5;

  void draw(Spot spot, Light &light) const {
    auto [left, across] = profile(spot.x, spot.radius);
    auto [top, down] = profile(spot.y, spot.radius);
    for (size_t y = 0; y < down.size(); y++) {
      for (size_t x = 0; x < across.size(); x++) {
        light[(top + y) * size + left + x] += spot.peak * down[y] * across[x];
      }
    }
  }

  // Returns the first row or column that a spot lights, and how brightly from there on.
  std::pair<int, std::vector<double>> profile(double middle, double radius) const {
    int first = std::max(0.0, middle - reach * radius);
    std::vector<double> levels;
    for (int at = first; at < size && at < middle + reach * radius; at++) {
      levels.push_back(std::exp(-0.5 * std::pow((at - middle) / radius, 2)));
    }
    return {first, levels};
  }
};

inline Light light_of(const Spots &spots, double background, const std::vector<Stay> &stays,
                      Canvas canvas = {}) {
  Light light(canvas.size * canvas.size, background);
  for (Stay stay : stays) {
    for (Spot spot : spots) {
      canvas.draw({spot.x + stay.x, spot.y + stay.y, stay.share * spot.peak, spot.radius}, light);
    }
  }
  return light;
}

inline Light light_at(const Spots &spots, Place at, double background = 2) {
  return light_of(spots, background, {{1, at.x, at.y}});
}

// Adds a speck that doesn't move with the sample.
inline Light with(Light light, Spot speck) {
  Canvas{}.draw(speck, light);
  return light;
}

// How far a creeping sample moves in each frame.
constexpr Place usual_creep{0.3, -0.2};

inline Light creeping(const Spots &spots, double background, int frame, Canvas canvas = {}) {
  Place at = usual_creep.times(frame);
  return light_of(spots, background, {{1, at.x, at.y}}, canvas);
}
