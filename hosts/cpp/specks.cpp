// Tests the built library on samples with a speck that's far brighter than the rest.
#include "spots.hpp"

using Spots = std::vector<Spot>;

double between(double least, double most, Random &random) {
  return std::uniform_real_distribution<double>(least, most)(random);
}

Spots clear_sample(Random &random) { return scatter(100, 100, random); }

Spots with(Spots spots, Spot speck) {
  spots.push_back(speck);
  return spots;
}

Light with(Light light, Spot speck) {
  Light more = light_of({speck}, 0, still);
  for (size_t at = 0; at < light.size(); at++) light[at] += more[at];
  return light;
}

void a_wandering_particle_isnt_followed(int peak) {
  expect_to_stack_well("a particle of " + std::to_string(peak), 20, [&](Random &random) {
    Spots spots = clear_sample(random);
    double heading = between(0, 6.283, random);
    stacker::Stacker stacker({side, side});
    for (int frame = 0; frame < 20; frame++) {
      double way = 1.5 * frame;
      Spot particle{128 + way * std::cos(heading), 128 + way * std::sin(heading), 1.0 * peak};
      stacker.push(ordinary.expose(with(creeping(spots, 2, frame), particle), random));
    }
    return frames_followed(stacker);
  });
}

// The rest of the sample is clear, or missing, or new in every frame.
void a_marker_that_creeps_with_the_sample_is_followed(int peak) {
  for (std::string rest : {"clear", "missing", "new"}) {
    expect_to_stack_well("a marker with the rest " + rest, 20, [&](Random &random) {
      Spots spots = rest == "missing" ? Spots{} : clear_sample(random);
      stacker::Stacker stacker({side, side});
      for (int frame = 0; frame < 20; frame++) {
        if (rest == "new") spots = clear_sample(random);
        stacker.push(ordinary.expose(creeping(with(spots, {100, 140, 1.0 * peak}), 2, frame), random));
      }
      return frames_followed(stacker);
    });
  }
}

int main() {
  for (int peak : {1000, 2000, 10000}) a_wandering_particle_isnt_followed(peak);
  for (int peak : {2000, 10000}) a_marker_that_creeps_with_the_sample_is_followed(peak);
  return has_failed;
}
