// Tests samples with a loose particle that's far brighter than the rest.
#include "support/outcomes.hpp"

void a_wandering_particle_isnt_followed(int peak) {
  expect_to_stack_well("a particle of " + std::to_string(peak), 20, [&](Random &random) {
    Spots spots = clear_sample(random);
    double heading = between(0, 6.283, random);
    stacker::Stacker stacker({side, side});
    for (int frame = 0; frame < 20; frame++) {
      double way = 1.5 * frame;
      Spot particle{128 + way * std::cos(heading), 128 + way * std::sin(heading), 1.0 * peak};
      stacker.push(ordinary.expose(with(creeping(spots, 2, frame), particle), random));
    }
    return frames_followed(stacker);
  });
}

// A particle of any brightness and width. It may rest, drift or leap, cross the edge of the view,
// and be there for only part of the session.
struct Particle {
  Spot spot;
  double right, down, shake;
  int first, last;

  explicit Particle(Random &random) {
    spot = {between(-10, side + 10, random), between(-10, side + 10, random),
            log_between(200, 10000, random), log_between(1, 6, random)};
    if (random() % 4 == 0) spot.x = between(-5, 12, random);
    double speed = random() % 4 ? log_between(0.2, 6, random) : 0;
    right = between(-speed, speed, random), down = between(-speed, speed, random);
    shake = random() % 3 ? 0 : log_between(1, 30, random);
    first = random() % 4 ? 0 : random() % 8;
    last = random() % 4 ? 100 : first + random() % 8;
  }

  Light over(const Light &light, int frame, Random &random) {
    spot.x += right + between(-shake, shake, random);
    spot.y += down + between(-shake, shake, random);
    return first <= frame && frame <= last ? with(light, spot) : light;
  }
};

// The sample creeps, and may be jolted, be knocked during an exposure, or jump and stay. What
// becomes of each frame is known from that alone.
void no_particle_changes_what_becomes_of_a_frame() {
  int wrong = sum_over_samples([](Random &random) {
    int count = 0;
    for (int trial = 0; trial < 6; trial++) {
      Spots spots = clear_sample(random);
      Particle particle(random);
      stacker::Stacker stacker({side, side});
      int frame = 0, x = 0, y = 0;
      auto show = [&](const std::vector<Stay> &stays, const std::string &expected) {
        Light light = particle.over(light_of(spots, 2, stays), frame++, random);
        count += text_of(stacker.push(ordinary.expose(light, random))) != expected;
      };
      auto at = [&](int right, int down) { return std::vector<Stay>{{1, 1.0 * x + right, 1.0 * y + down}}; };

      show(still, "s");
      while (frame < 12) {
        int event = random() % 10;
        if (event == 0) show(at(-9, 6), "j");
        if (event == 1) show({{0.6, 1.0 * x, 1.0 * y}, {0.4, x + 14.0, y + 5.0}}, "b");
        if (event == 2) {
          x += 11, y -= 7;
          for (int i = 0; i < 2; i++) show(at(0, 0), "j");
        }
        x += int(random() % 3) - 1, y += int(random() % 3) - 1;
        show(at(0, 0), added_at(x, y));
      }
    }
    return count;
  });

  expect(wrong == 0, "no particle sways a frame, but " + std::to_string(wrong) + " went wrong");
}

int main() {
  for (int peak : {1000, 2000, 10000}) a_wandering_particle_isnt_followed(peak);
  no_particle_changes_what_becomes_of_a_frame();
  return has_failed;
}
