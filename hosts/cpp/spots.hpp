// Samples of round spots in frames of 256 by 256 pixels, for the tests of whole sessions.
#pragma once

#include <atomic>
#include <functional>

#include "stacker.hpp"
#include "trials.hpp"

constexpr int side = 256;

struct Spot {
  double x, y, peak, radius = 2;
};

inline double between(double least, double most, Random &random) {
  return std::uniform_real_distribution<double>(least, most)(random);
}

inline std::vector<Spot> scatter(int in_view, double peak, Random &random) {
  std::uniform_real_distribution<double> place(-side / 4, side + side / 4);
  std::vector<Spot> spots(in_view * 9 / 4);
  for (Spot &spot : spots) spot = {place(random), place(random), peak};
  return spots;
}

// A share of the exposure, and where the sample was during it.
struct Stay {
  double share, x, y;
};

inline Light light_of(const std::vector<Spot> &spots, double background,
                      const std::vector<Stay> &stays) {
  Light light(side * side, background);
  for (Stay stay : stays) {
    for (Spot spot : spots) {
      double middle_x = spot.x + stay.x, middle_y = spot.y + stay.y;
      double reach = 5 * spot.radius, spread = 2 * spot.radius * spot.radius;
      for (int y = std::max(0.0, middle_y - reach); y < std::min<double>(side, middle_y + reach); y++) {
        for (int x = std::max(0.0, middle_x - reach); x < std::min<double>(side, middle_x + reach); x++) {
          double squared = (x - middle_x) * (x - middle_x) + (y - middle_y) * (y - middle_y);
          light[y * side + x] += stay.share * spot.peak * std::exp(-squared / spread);
        }
      }
    }
  }
  return light;
}

const std::vector<Stay> still{{1, 0, 0}};

inline Light creeping(const std::vector<Spot> &spots, double background, int frame) {
  return light_of(spots, background, {{1, 0.3 * frame, -0.2 * frame}});
}

using List = std::vector<stacker::Pixel>;

inline List list_of(const std::function<bool(int, int)> &is_listed) {
  List list;
  for (int at = 0; at < side * side; at++) {
    if (is_listed(at % side, at / side)) list.push_back({at % side, at / side});
  }
  return list;
}

inline List field_stop(double radius, double middle_x = 127.5, double middle_y = 127.5) {
  return list_of([=](int x, int y) { return std::hypot(x - middle_x, y - middle_y) > radius; });
}

const Sensor ordinary{1, 100, 3};
const Sensor multiplying{60, 500, 10, true};

inline bool has_too_little_detail(const stacker::Outcome &outcome) {
  return outcome.kind == stacker_Outcome_rejected &&
         outcome.rejected.kind == stacker_Rejection_too_little_detail;
}

// Writes a letter for each outcome: started, added, or rejected as jolted, blurred, a different view,
// having too little detail, or other.
inline char letter_of(const stacker::Outcome &outcome) {
  if (outcome.kind != stacker_Outcome_rejected) return outcome.kind == stacker_Outcome_added ? 'a' : 's';
  if (outcome.rejected.kind == stacker_Rejection_jolted) return 'j';
  if (outcome.rejected.kind == stacker_Rejection_blurred) return 'b';
  if (has_too_little_detail(outcome)) return 't';
  return outcome.rejected.kind == stacker_Rejection_different_view ? 'd' : 'o';
}

// Returns how many frames of a creeping sample were accepted, or 0 unless they form one stack with
// every shift right.
inline int frames_followed(stacker::Stacker &stacker) {
  auto picture = stacker.picture();
  if (!picture || !stacker.take_finished().empty()) return 0;
  for (stacker::DriftPoint point : picture->drift) {
    int frames = point.frame - picture->drift[0].frame;
    if (std::abs(point.shift.x - 0.3 * frames) > 1) return 0;
    if (std::abs(point.shift.y + 0.2 * frames) > 1) return 0;
  }
  return picture->drift.size();
}

// `session` draws a sample, pushes that many frames of it, and returns their `frames_followed`.
template <typename Session>
void expect_to_stack_well(const std::string &name, int frames, Session session) {
  std::atomic<int> spoiled{0};
  int accepted = sum_over_samples([&](Random &random) {
    int followed = session(random);
    if (followed == 0) spoiled++;
    return followed;
  });

  expect(spoiled == 0, name + ": each sample gives one stack, with every shift within a pixel, but " +
                           std::to_string(spoiled) + " didn't");
  expect(accepted >= 0.9 * samples * frames,
         name + ": 90% of frames are accepted, and not just " + std::to_string(accepted));
}
