// Samples of round spots, and the light that they give.
#pragma once

#include <atomic>
#include <functional>

#include "sensor.hpp"
#include "stacker.hpp"
#include "trials.hpp"

// Frames have this many pixels each way, unless a test says otherwise.
constexpr int side = 256;

// `radius` is its standard deviation.
struct Spot {
  double x, y, peak, radius = 2;
};

using Spots = std::vector<Spot>;

// The spots reach a quarter of a frame beyond the view, each way.
inline Spots scatter(int in_view, double peak, Random &random) {
  std::uniform_real_distribution<double> place(-side / 4, side + side / 4);
  Spots spots(in_view * 9 / 4);
  for (Spot &spot : spots) spot = {place(random), place(random), peak};
  return spots;
}

// This is what README.md calls a clear sample.
inline Spots clear_sample(Random &random) { return scatter(100, 100, random); }

// A clear sample that reaches a whole frame beyond the view, so that it can drift far.
inline Spots wide_sample(Random &random, double in_view = 100) {
  std::uniform_real_distribution<double> place(-side, 2 * side);
  Spots spots(9 * in_view);
  for (Spot &spot : spots) spot = {place(random), place(random), 100};
  return spots;
}

inline Spots with(Spots spots, Spot speck) {
  spots.push_back(speck);
  return spots;
}

// Each spot keeps its light.
inline Spots defocused(Spots spots, double deviation) {
  for (Spot &spot : spots) {
    double radius = std::hypot(spot.radius, deviation);
    spot.peak *= std::pow(spot.radius / radius, 2);
    spot.radius = radius;
  }
  return spots;
}

struct Place {
  double x = 0, y = 0;

  Place plus(Place other) const { return {x + other.x, y + other.y}; }
  Place times(double factor) const { return {factor * x, factor * y}; }
};

// A share of the exposure, and where the sample was during it.
struct Stay {
  double share, x, y;
};

const std::vector<Stay> still{{1, 0, 0}};

// The square that light falls on. A spot lights it for `reach` times its radius, each way.
struct Canvas {
  int size = side;
  double reach = 5;

  void draw(Spot spot, Light &light) const {
    auto [left, across] = profile(spot.x, spot.radius);
    auto [top, down] = profile(spot.y, spot.radius);
    for (size_t y = 0; y < down.size(); y++) {
      for (size_t x = 0; x < across.size(); x++) {
        light[(top + y) * size + left + x] += spot.peak * down[y] * across[x];
      }
    }
  }

  // Returns the first row or column that a spot lights, and how brightly from there on.
  std::pair<int, std::vector<double>> profile(double middle, double radius) const {
    int first = std::max(0.0, middle - reach * radius);
    std::vector<double> levels;
    for (int at = first; at < size && at < middle + reach * radius; at++) {
      levels.push_back(std::exp(-0.5 * std::pow((at - middle) / radius, 2)));
    }
    return {first, levels};
  }
};

inline Light light_of(const Spots &spots, double background, const std::vector<Stay> &stays,
                      Canvas canvas = {}) {
  Light light(canvas.size * canvas.size, background);
  for (Stay stay : stays) {
    for (Spot spot : spots) {
      canvas.draw({spot.x + stay.x, spot.y + stay.y, stay.share * spot.peak, spot.radius}, light);
    }
  }
  return light;
}

inline Light light_at(const Spots &spots, Place at, double background = 2) {
  return light_of(spots, background, {{1, at.x, at.y}});
}

// Adds a speck that doesn't move with the sample.
inline Light with(Light light, Spot speck) {
  Canvas{}.draw(speck, light);
  return light;
}

// How far a creeping sample moves in each frame.
constexpr Place usual_creep{0.3, -0.2};

inline Light creeping(const Spots &spots, double background, int frame, Canvas canvas = {}) {
  Place at = usual_creep.times(frame);
  return light_of(spots, background, {{1, at.x, at.y}}, canvas);
}

inline bool is_within_a_pixel(stacker_Shift shift, Place truth) {
  return std::abs(shift.x - truth.x) <= 1 && std::abs(shift.y - truth.y) <= 1;
}

using List = std::vector<stacker::Pixel>;

inline List list_of(const std::function<bool(int, int)> &is_listed) {
  List list;
  for (int at = 0; at < side * side; at++) {
    if (is_listed(at % side, at / side)) list.push_back({at % side, at / side});
  }
  return list;
}

inline List field_stop(double radius, double middle_x = 127.5, double middle_y = 127.5) {
  return list_of([=](int x, int y) { return std::hypot(x - middle_x, y - middle_y) > radius; });
}

inline bool has_too_little_detail(const stacker::Outcome &outcome) {
  return outcome.kind == stacker_Outcome_rejected &&
         outcome.rejected.kind == stacker_Rejection_too_little_detail;
}

// Writes a letter for each outcome: started, added, or rejected as jolted, blurred, a different view,
// having too little detail, or other.
inline char letter_of(const stacker::Outcome &outcome) {
  if (outcome.kind != stacker_Outcome_rejected) return outcome.kind == stacker_Outcome_added ? 'a' : 's';
  if (outcome.rejected.kind == stacker_Rejection_jolted) return 'j';
  if (outcome.rejected.kind == stacker_Rejection_blurred) return 'b';
  if (has_too_little_detail(outcome)) return 't';
  return outcome.rejected.kind == stacker_Rejection_different_view ? 'd' : 'o';
}

// Returns how many frames of a creeping sample are in the current picture, with the right shift.
inline int frames_in_place(const stacker::Stacker &stacker) {
  auto drift = stacker.picture().value_or(stacker::Picture{}).drift;
  return std::count_if(drift.begin(), drift.end(), [&](stacker::DriftPoint point) {
    return is_within_a_pixel(point.shift, usual_creep.times(point.frame - drift[0].frame));
  });
}

// Returns how many frames of a creeping sample were accepted, or 0 unless they form one stack with
// every shift right.
inline int frames_followed(stacker::Stacker &stacker) {
  auto picture = stacker.picture();
  if (!picture || !stacker.take_finished().empty()) return 0;
  int accepted = picture->drift.size();
  return frames_in_place(stacker) == accepted ? accepted : 0;
}

// `session` draws a sample, pushes that many frames of it, and returns their `frames_followed`.
template <typename Session>
void expect_to_stack_well(const std::string &name, int frames, Session session) {
  std::atomic<int> spoiled{0};
  int accepted = sum_over_samples([&](Random &random) {
    int followed = session(random);
    if (followed == 0) spoiled++;
    return followed;
  });

  expect(spoiled == 0, name + ": each sample gives one stack, with every shift within a pixel, but " +
                           std::to_string(spoiled) + " didn't");
  expect(accepted >= 0.9 * samples * frames,
         name + ": 90% of frames are accepted, and not just " + std::to_string(accepted));
}
