// Tests the built library on samples that are near the limit of what it can stack.
#include <atomic>
#include <functional>
#include <memory>

#include "support/outcomes.hpp"

constexpr int session_frames = 20;

struct Scene {
  Canvas canvas;
  Spots spots;
  double background;
};

// The limits were measured with spots that are drawn this many radii each way.
constexpr double spot_reach = 4;

// Eight soft bodies, each with spots and filaments, in 512 by 512 pixels.
Scene cells(double peak, double background, Random &random) {
  auto near = [&](double middle, double reach) { return middle + coarsely_between(-reach, reach, random); };
  Spots spots;
  for (int cell = 0; cell < 8; cell++) {
    Spot body{near(256, 200), near(256, 200), 0.5 * peak, near(24, 6)};
    spots.push_back(body);
    for (int i = 0; i < 12; i++) {
      double x = near(body.x, 30), y = near(body.y, 30), radius = near(2.25, 0.75);
      spots.push_back({x, y, near(1, 0.3) * peak, radius});
    }
    for (int filament = 0; filament < 4; filament++) {
      double x = near(body.x, 24), y = near(body.y, 24), heading = near(0, 3.14), turn = near(0, 0.03);
      for (int step = 0; step < 50; step++, heading += turn) {
        spots.push_back({x += std::cos(heading), y += std::sin(heading), 0.19 * peak, 1.5});
      }
    }
  }
  return {{512, spot_reach}, spots, background};
}

// Forty round spots, in 256 by 256 pixels.
Scene beads(double peak, double background, Random &random) {
  Spots spots(40);
  for (Spot &spot : spots) {
    spot = {coarsely_between(20, 236, random), coarsely_between(20, 236, random), peak};
  }
  return {{256, spot_reach}, spots, background};
}

// Shows the same photons of a creeping sample to each camera. For each, it returns how many frames
// were added to the last stack, with a shift that's right to a pixel.
std::vector<int> frames_stacked(const Scene &scene, const std::vector<Sensor> &cameras, Random &random) {
  std::vector<std::unique_ptr<stacker::Stacker>> stackers(cameras.size());
  for (auto &each : stackers) each.reset(new stacker::Stacker({scene.canvas.size, scene.canvas.size}));
  for (int frame = 0; frame < session_frames; frame++) {
    Light light = creeping(scene.spots, scene.background, frame, scene.canvas);
    Frame photons = Sensor{1}.expose(light, random);
    for (size_t i = 0; i < cameras.size(); i++) stackers[i]->push(cameras[i].read(photons, random));
  }

  std::vector<int> counts;
  for (auto &each : stackers) counts.push_back(frames_in_place(*each));
  return counts;
}

// Draws the brightness from both sides of the limit, since only there can the gain tip the balance.
void gain_loses_no_cells(double background, double dimmest, double brightest) {
  std::vector<Sensor> cameras{{1}, {16}, {2.7}, {1000}};
  std::atomic<int> lost{0};
  int stacked = sum_over_samples([&](Random &random) {
    Scene scene = cells(coarsely_between(dimmest, brightest, random), background, random);
    std::vector<int> counts = frames_stacked(scene, cameras, random);
    if (counts[0] < 0.9 * session_frames) return false;
    for (int count : counts) lost += count < counts[0] - 2;
    return true;
  });

  std::string name = "cells on a background of " + std::to_string(background);
  expect(lost == 0, name + ": no gain loses them, but that happened " + std::to_string(lost) + " times");
  expect(stacked >= samples / 4 && stacked < samples,
         name + ": some stack and some are too faint, but " + std::to_string(stacked) + " stack");
}

// The faintest samples that are stacked. README.md gives these limits, so change both or neither.
struct Limit {
  const char *name;
  std::function<Scene(double peak, double background, Random &)> draw;
  double background, peak;
  std::vector<Sensor> cameras;
};

// Half of the samples are at the limit. The rest are up to twice as bright, since a brighter one
// can be lost where a dimmer one isn't.
void samples_stack_down_to(const Limit &limit) {
  std::vector<std::atomic<int>> totals(limit.cameras.size());
  int lost = sum_over_samples([&](Random &random) {
    double peak = limit.peak * std::max(1.0, coarsely_between(0, 2, random));
    std::vector<int> counts = frames_stacked(limit.draw(peak, limit.background, random), limit.cameras, random);
    for (size_t i = 0; i < counts.size(); i++) totals[i] += counts[i];
    return *std::min_element(counts.begin(), counts.end()) < 0.75 * session_frames;
  });

  std::string name = limit.name + (" on a background of " + std::to_string(limit.background));
  expect(lost == 0, name + ": none is lost, but " + std::to_string(lost) + " were");
  for (size_t i = 0; i < totals.size(); i++) {
    expect(totals[i] >= 0.97 * samples * session_frames,
           name + ": camera " + std::to_string(i) + " stacks 97% of the frames, and not just " +
               std::to_string(totals[i]));
  }
}

int main() {
  gain_loses_no_cells(1, 1.2, 1.55);
  gain_loses_no_cells(3, 2, 2.6);

  std::vector<Sensor> counting{{1}, {16}, {100, 300, 3}};
  std::vector<Sensor> multiplying_ones{multiplying, {1000, 500, 10, true}};
  samples_stack_down_to({"cells", cells, 0.01, 1.3, counting});
  samples_stack_down_to({"cells", cells, 0.1, 1.2, counting});
  samples_stack_down_to({"cells", cells, 0.3, 1.2, counting});
  samples_stack_down_to({"cells", cells, 1, 1.4, counting});
  samples_stack_down_to({"beads", beads, 0.01, 1.4, counting});
  samples_stack_down_to({"beads", beads, 0.1, 1.8, counting});
  samples_stack_down_to({"beads", beads, 1, 3.5, counting});
  samples_stack_down_to({"beads", beads, 10, 11, counting});
  samples_stack_down_to({"multiplied beads", beads, 0.01, 1.6, multiplying_ones});

  // These are bright enough for cleaning to smooth them, and its traces mustn't be aligned by.
  samples_stack_down_to({"brighter multiplied beads", beads, 0.01, 3, multiplying_ones});
  return has_failed;
}
