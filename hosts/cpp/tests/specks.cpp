// Tests the built library on samples with a speck that's far brighter than the rest.
#include "support/outcomes.hpp"

void a_wandering_particle_isnt_followed(int peak) {
  expect_to_stack_well("a particle of " + std::to_string(peak), 20, [&](Random &random) {
    Spots spots = clear_sample(random);
    double heading = between(0, 6.283, random);
    stacker::Stacker stacker({side, side});
    for (int frame = 0; frame < 20; frame++) {
      double way = 1.5 * frame;
      Spot particle{128 + way * std::cos(heading), 128 + way * std::sin(heading), 1.0 * peak};
      stacker.push(ordinary.expose(with(creeping(spots, 2, frame), particle), random));
    }
    return frames_followed(stacker);
  });
}

void a_marker_hides_no_change_of_view(int peak) {
  int passed = sum_over_samples([&](Random &random) {
    Spots views[] = {clear_sample(random), clear_sample(random)};
    stacker::Stacker stacker({side, side});
    std::string outcomes;
    for (int frame = 0; frame < 12; frame++) {
      Light light = light_of(with(views[frame / 6], {100, 140, 1.0 * peak}), 2, still);
      outcomes += letter_of(stacker.push(ordinary.expose(light, random)));
    }

    std::vector<stacker::Picture> finished = stacker.take_finished();
    return outcomes == "saaaaaddsaaa" && finished.size() == 1 && finished[0].drift.size() == 6 &&
           stacker.picture()->drift.size() == 4;
  });

  expect(passed == samples, "a new view behind a marker of " + std::to_string(peak) +
                                " starts a stack, and not just " + std::to_string(passed) + " times");
}

// The rest of the sample is clear, or missing, or new in every frame.
void a_marker_that_creeps_with_the_sample_is_followed(int peak) {
  for (std::string rest : {"clear", "missing", "new"}) {
    expect_to_stack_well("a marker with the rest " + rest, 20, [&](Random &random) {
      Spots spots = rest == "missing" ? Spots{} : clear_sample(random);
      stacker::Stacker stacker({side, side});
      for (int frame = 0; frame < 20; frame++) {
        if (rest == "new") spots = clear_sample(random);
        stacker.push(ordinary.expose(creeping(with(spots, {100, 140, 1.0 * peak}), 2, frame), random));
      }
      return frames_followed(stacker);
    });
  }
}

// A particle of any brightness and width. It may rest, drift or leap, cross the edge of the view,
// and be there for only part of the session.
struct Particle {
  Spot spot;
  double right, down, shake;
  int first, last;

  explicit Particle(Random &random) {
    spot = {between(-10, side + 10, random), between(-10, side + 10, random),
            log_between(200, 10000, random), log_between(1, 6, random)};
    if (random() % 4 == 0) spot.x = between(-5, 12, random);
    double speed = random() % 4 ? log_between(0.2, 6, random) : 0;
    right = between(-speed, speed, random), down = between(-speed, speed, random);
    shake = random() % 3 ? 0 : log_between(1, 30, random);
    first = random() % 4 ? 0 : random() % 8;
    last = random() % 4 ? 100 : first + random() % 8;
  }

  Light over(const Light &light, int frame, Random &random) {
    spot.x += right + between(-shake, shake, random);
    spot.y += down + between(-shake, shake, random);
    return first <= frame && frame <= last ? with(light, spot) : light;
  }
};

// The sample creeps, and may be jolted, be knocked during an exposure, or jump and stay. What
// becomes of each frame is known from that alone.
void no_particle_changes_what_becomes_of_a_frame() {
  int wrong = sum_over_samples([](Random &random) {
    int count = 0;
    for (int trial = 0; trial < 6; trial++) {
      Spots spots = clear_sample(random);
      Particle particle(random);
      stacker::Stacker stacker({side, side});
      int frame = 0, x = 0, y = 0;
      auto show = [&](const std::vector<Stay> &stays, const std::string &expected) {
        Light light = particle.over(light_of(spots, 2, stays), frame++, random);
        count += text_of(stacker.push(ordinary.expose(light, random))) != expected;
      };
      auto at = [&](int right, int down) { return std::vector<Stay>{{1, 1.0 * x + right, 1.0 * y + down}}; };

      show(still, "s");
      while (frame < 12) {
        int event = random() % 10;
        if (event == 0) show(at(-9, 6), "j");
        if (event == 1) show({{0.6, 1.0 * x, 1.0 * y}, {0.4, x + 14.0, y + 5.0}}, "b");
        if (event == 2) {
          x += 11, y -= 7;
          for (int i = 0; i < 2; i++) show(at(0, 0), "j");
        }
        x += int(random() % 3) - 1, y += int(random() % 3) - 1;
        show(at(0, 0), added_at(x, y));
      }
    }
    return count;
  });

  expect(wrong == 0, "no particle sways a frame, but " + std::to_string(wrong) + " went wrong");
}

// A clear sample holds for five frames or more, and may have blinked or been missing before that.
// Then it's replaced by a sample of any kind, or by nothing, for a frame or for good.
void no_speck_hides_a_change_of_view() {
  int wrong = sum_over_samples([](Random &random) {
    int count = 0;
    for (int trial = 0; trial < 5; trial++) {
      Spot marker{between(30, 226, random), between(30, 226, random), log_between(3000, 10000, random),
                  log_between(2, 4, random)};
      stacker::Stacker stacker({side, side});
      int frame = 0;
      auto show = [&](const Spots &spots, int frames) {
        std::string outcomes;
        for (int i = 0; i < frames; i++) {
          Light light = creeping(with(spots, marker), 2, frame++);
          outcomes += letter_of(stacker.push(ordinary.expose(light, random)));
        }
        return outcomes;
      };

      for (int before = random() % 4; before > 0; before--) show(scatter(random() % 2 * 100, 100, random), 1);
      Spots first = clear_sample(random);
      Spots second = scatter(random() % 4 ? log_between(3, 300, random) : 0,
                             log_between(10, 200, random), random);

      // A broad marker may not outweigh a sample that appears, which then has to settle first.
      int lost = 0;
      for (char letter : show(first, 5 + random() % 2 * 3)) lost += letter != 'a' && letter != 's';
      show(first, lost);

      if (random() % 2) {
        count += show(second, 1) != "d";
        count += show(first, 1) != "a";
      }
      count += show(second, 4) != "ddsa";
    }
    return count;
  });

  expect(wrong == 0, "no speck hides a change of view, but " + std::to_string(wrong) + " did");
}

// The dimmer spots are few or many and of uneven brightness. Any part of them is replaced in each
// frame, or they fade away. None of that is a reason to lose the marker.
void a_marker_holds_an_unsteady_sample_together() {
  int lost = sum_over_samples([](Random &random) {
    int count = 0;
    for (bool fades : {false, false, true}) {
      auto draw = [&, in_view = log_between(5, 150, random)] {
        Spots spots = scatter(in_view, 100, random);
        for (Spot &spot : spots) spot.peak *= log_between(0.3, 1.5, random);
        return spots;
      };

      Spots spots = draw();
      double turnover = fades ? 0 : log_between(0.03, 1, random), peak = log_between(4000, 10000, random);
      stacker::Stacker stacker({side, side});
      for (int frame = 0; frame < 20; frame++) {
        Spots fresh = draw();
        for (size_t i = 0; i < spots.size(); i++) {
          if (between(0, 1, random) < turnover) spots[i] = fresh[i];
          if (fades) spots[i].peak *= 0.88;
        }
        stacker.push(ordinary.expose(creeping(with(spots, {100, 140, peak}), 2, frame), random));
      }
      count += 20 - frames_followed(stacker);
    }
    return count;
  });

  expect(lost == 0, "a marker places every frame, but " + std::to_string(lost) + " were lost");
}

int main() {
  for (int peak : {1000, 2000, 10000}) a_wandering_particle_isnt_followed(peak);
  for (int peak : {2000, 10000}) a_marker_hides_no_change_of_view(peak);
  for (int peak : {2000, 10000}) a_marker_that_creeps_with_the_sample_is_followed(peak);
  no_particle_changes_what_becomes_of_a_frame();
  no_speck_hides_a_change_of_view();
  a_marker_holds_an_unsteady_sample_together();
  return has_failed;
}
