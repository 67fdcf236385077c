// Tests samples whose shape makes them hard to place: fibers, lattices and fine textures.
#include <ctime>

#include "demo/camera.hpp"
#include "support/outcomes.hpp"

// Draws strokes, from round spots to fibers that cross the view, which lie more or less side by side.
Spots strokes(Random &random) {
  double heading = between(0, 3.14, random), spread = between(0.3, 0.6, random);
  double peak = between(15, 40, random);
  double length = std::min(between(-20, 400, random), 200.0);
  Spots spots;
  for (Spot middle : scatter(20, peak, random)) {
    double turned = heading + between(-spread, spread, random);
    spots.push_back(middle);
    for (double along = 2; along < length / 2; along += 2) {
      for (double to : {along, -along}) {
        spots.push_back({middle.x + to * std::cos(turned), middle.y + to * std::sin(turned), peak});
      }
    }
  }
  return spots;
}

void a_clear_sample_of_any_shape_is_placed_to_a_pixel() {
  std::atomic<int> misplaced{0};
  int added = sum_over_samples([&](Random &random) {
    int count = 0;
    for (int sample = 0; sample < 4; sample++) {
      Spots spots = strokes(random);
      stacker::Stacker stacker({side, side});
      for (int frame = 0, first = 0; frame < 10; frame++) {
        stacker::Outcome outcome = stacker.push(ordinary.expose(creeping(spots, 2, frame), random));
        if (letter_of(outcome) == 's') first = frame;
        if (letter_of(outcome) != 'a') continue;
        count++;
        misplaced += !is_within_a_pixel(outcome.added, usual_creep.times(frame - first));
      }
    }
    return count;
  });

  expect(misplaced == 0, "strokes are placed to a pixel, but " + std::to_string(misplaced) + " weren't");
  expect(added >= 0.8 * samples * 4 * 9,
         "80% of their frames are added, and not just " + std::to_string(added));
}

// A coarse band sees a fine lattice as a moire pattern, whose best peak may be a whole period off.
void a_lattice_is_never_misplaced() {
  const int side = 300;
  for (double period = 5; period < 24; period *= 1.02) {
    stacker::Stacker stacker({side, side});
    for (int frame = 0; frame < 4; frame++) {
      double right = 1.31 * frame, down = -0.77 * frame, turn = 6.283 / period;
      Frame pixels(side * side);
      for (int at = 0; at < side * side; at++) {
        double x = at % side - right, y = at / side - down;
        pixels[at] = 40 * std::exp(std::cos(turn * x) + std::cos(turn * y));
      }

      stacker::Outcome outcome = stacker.push(pixels);
      REQUIRE(letter_of(outcome) != 'j');
      if (letter_of(outcome) != 'a') continue;
      int first = stacker.picture()->drift[0].frame;
      REQUIRE(std::abs(outcome.added.x - 1.31 * (frame - first)) < 1);
      REQUIRE(std::abs(outcome.added.y + 0.77 * (frame - first)) < 1);
    }
  }
}

constexpr int texture_side = 1024;

// Dots with dark halos, as in phase contrast. The halos cancel them in every band but the finest.
double fine_texture(int x, int y) {
  auto has_dot = [](int x, int y) {
    uint64_t bits = uint64_t(y + 1000) * 4096 + x + 1000;
    for (int round = 0; round < 3; round++) bits = (bits ^ bits >> 29) * 0xbf58476d1ce4e5b9;
    return (bits >> 40) % 16 == 0;
  };
  double level = 200;
  for (int down = -3; down <= 3; down++) {
    for (int right = -3; right <= 3; right++) {
      static const double wide[] = {1, 6, 15, 20, 15, 6, 1}, narrow[] = {0, 0, 16, 32, 16, 0, 0};
      if (!has_dot(x + right, y + down)) continue;
      level += (narrow[right + 3] * narrow[down + 3] - wide[right + 3] * wide[down + 3]) / 30;
    }
  }
  return level;
}

// Pushes a texture, and then the same one after a step. Returns the second outcome, and the
// processor's time for both.
template <typename Texture>
std::pair<stacker::Outcome, double> timed_step(Texture texture, int max_step, int right, int down) {
  Camera camera(texture_side, texture_side, 1);
  stacker::Stacker stacker({texture_side, texture_side, max_step}, camera.stuck());
  std::pair<stacker::Outcome, double> result{};
  for (int frame = 0; frame < 2; frame++) {
    std::vector<float> light(texture_side * texture_side);
    for (size_t at = 0; at < light.size(); at++) {
      light[at] = texture(at % texture_side - frame * right, at / texture_side - frame * down);
    }
    Frame pixels = camera.expose(light);
    std::clock_t start = std::clock();
    result.first = stacker.push(pixels);
    result.second += std::clock() - start;
  }
  return result;
}

double fine_patch(int x, int y) {
  return std::hypot(x - 300, y - 700) < 150 ? 4 * fine_texture(x, y) - 600 : 200;
}

double fine_lattice(int x, int y) { return 50 + 40 * std::sin(1.1 * x) * std::sin(1.1 * y); }

// Whatever the sample, a wide search gets the right answer, and costs little more than a narrow one.
// Trying each shift on the whole frame would take over 150 times as long.
void a_wide_search_is_quick() {
  std::mt19937 random(1);
  for (auto texture : {fine_texture, fine_patch, fine_lattice}) {
    int right = int(random() % 201) - 100, down = int(random() % 201) - 100;
    auto [outcome, time] = timed_step(texture, 100, right, down);
    REQUIRE(text_of(outcome) == (texture == fine_lattice ? "m" : added_at(right, down)));
    REQUIRE(time < 40 * timed_step(fine_texture, 4, 1, 0).second);
  }
}

int main() {
  a_clear_sample_of_any_shape_is_placed_to_a_pixel();
  a_lattice_is_never_misplaced();
  a_wide_search_is_quick();
  return has_failed;
}
