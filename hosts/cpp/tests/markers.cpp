// Tests samples with a marker: that it hides no change of view, and places frames when it has to.
// doubles.cpp, flashes.cpp and odd_frames.cpp show bad frames behind one.
#include "support/session.hpp"

void a_new_view_starts_a_stack_behind_a_marker(int peak) {
  int passed = sum_over_samples([&](Random &random) {
    Spots views[] = {clear_sample(random), clear_sample(random)};
    stacker::Stacker stacker({side, side});
    std::string outcomes;
    for (int frame = 0; frame < 12; frame++) {
      Light light = light_of(with(views[frame / 6], {100, 140, 1.0 * peak}), 2, still);
      outcomes += letter_of(stacker.push(ordinary.expose(light, random)));
    }

    std::vector<stacker::Picture> finished = stacker.take_finished();
    return outcomes == "saaaaaddsaaa" && finished.size() == 1 && finished[0].drift.size() == 6 &&
           stacker.picture()->drift.size() == 4;
  });

  expect(passed == samples, "a new view behind a marker of " + std::to_string(peak) +
                                " starts a stack, and not just " + std::to_string(passed) + " times");
}

// A clear sample holds for five frames or more, and may have blinked or been missing before that.
// Then it's replaced by a sample of any kind, or by nothing, for a frame or for good.
void no_marker_hides_a_change_of_view() {
  int wrong = sum_over_samples([](Random &random) {
    int count = 0;
    for (int trial = 0; trial < 5; trial++) {
      Spot marker{between(30, 226, random), between(30, 226, random), log_between(3000, 10000, random),
                  log_between(2, 4, random)};
      stacker::Stacker stacker({side, side});
      int frame = 0;
      auto show = [&](const Spots &spots, int frames) {
        std::string outcomes;
        for (int i = 0; i < frames; i++) {
          Light light = creeping(with(spots, marker), 2, frame++);
          outcomes += letter_of(stacker.push(ordinary.expose(light, random)));
        }
        return outcomes;
      };

      for (int before = random() % 4; before > 0; before--) show(scatter(random() % 2 * 100, 100, random), 1);
      Spots first = clear_sample(random);
      Spots second = scatter(random() % 4 ? log_between(3, 300, random) : 0,
                             log_between(10, 200, random), random);

      // A broad marker may not outweigh a sample that appears, which then has to settle first.
      int lost = 0;
      for (char letter : show(first, 5 + random() % 2 * 3)) lost += letter != 'a' && letter != 's';
      show(first, lost);

      if (random() % 2) {
        count += show(second, 1) != "d";
        count += show(first, 1) != "a";
      }
      count += show(second, 4) != "ddsa";
    }
    return count;
  });

  expect(wrong == 0, "no marker hides a change of view, but " + std::to_string(wrong) + " did");
}

// Frame 65 has drifted over a quarter of the view, and starts a stack.
void a_new_view_is_noticed_just_after_drift_starts_a_stack(int change) {
  std::string expected = "s" + std::string(64, 'a') + "s" + std::string(change - 66, 'a') + "ddsa";
  expect_of_each_sample("a new view in frame " + std::to_string(change) + " is noticed", [&](Random &random) {
    Spots views[] = {wide_sample(random), wide_sample(random)};
    Session session(random);
    for (int frame = 0; frame < change + 4; frame++) session.show(views[frame >= change], {1.0 * frame, 0});
    return session.letters == expected ? "" : session.letters;
  });
}

// A stack may end because it's full, or the sample has crept or jumped out of its view. The view
// changes in one of the next five frames.
void a_sample_that_has_held_still_has_in_the_next_stack() {
  expect_of_each_sample("a new view is noticed however the last stack ended", [](Random &random) {
    for (int trial = 0; trial < 4; trial++) {
      Spots first = wide_sample(random), second = wide_sample(random);
      Session session(random, trial == 0 ? any_settings(random) : stacker::Settings{side, side});
      session.marker = any_marker(random);
      Place at, step = any_step(2, 3, random);
      auto creep = [&](const Spots &spots, int frames) {
        for (int i = 0; i < frames; i++) session.show(spots, at = at.plus(step));
      };

      creep(first, 5);
      bool jumps = trial == 1;
      if (jumps) {
        while (std::max(std::abs(at.x), std::abs(at.y)) < 55) creep(first, 1);
        at = at.plus(step.times(6));
      }

      while (session.letters.back() != 's' && session.letters.size() < 40) creep(first, 1);
      creep(first, random() % 5);
      int change = session.letters.size(), lost = change - session.count("sa");
      creep(second, 3);
      if (lost != (jumps ? 2 : 0) || session.letters.substr(change) != "dds") return session.letters;
    }
    return std::string();
  });
}

void a_sample_may_appear_around_a_marker() {
  expect_of_each_sample("a sample that appears around a marker joins its stack", [](Random &random) {
    Spots spots = wide_sample(random);
    Session session(random);
    for (int frame = 0; frame < 12; frame++) session.show(frame < 6 ? Spots{} : spots, {});
    if (session.letters != "saaaaaaaaaaa") return session.letters;
    return std::string(has_stayed_put(session.stacker) ? "" : "a shift isn't (0, 0)");
  });
}

// What there is besides a marker that creeps. A clear sample creeps with it.
enum class Rest { missing, clear, new_in_every_frame };

void a_marker_that_creeps_is_followed(const std::string &name, Rest rest) {
  struct Creep {
    Spot marker;
    Place step;
  };

  for (Creep creep : {Creep{middle_marker, {0.3, 0}}, Creep{{100, 140, 2000}, usual_creep},
                      Creep{{100, 140, 10000}, usual_creep}}) {
    std::string what = "a creeping marker of " + std::to_string(creep.marker.peak) + " " + name;
    std::atomic<int> accepted{0};
    expect_of_each_sample(what + " is followed", [&](Random &random) {
      Spots spots = rest == Rest::missing ? Spots{} : wide_sample(random);
      Session session(random);
      session.marker = creep.marker;
      for (int frame = 0; frame < 20; frame++) {
        if (rest == Rest::new_in_every_frame) spots = wide_sample(random);
        session.show(spots, creep.step.times(frame));
        session.marker->x += creep.step.x, session.marker->y += creep.step.y;
      }

      accepted += session.count("sa");
      return session.count("sx") == 1 ? "" : session.letters;
    });

    expect(accepted >= 0.97 * samples * 20, what + " has 97% of its frames accepted");
  }
}

// The dimmer spots are few or many and of uneven brightness. Any part of them is replaced in each
// frame, or they fade away. None of that is a reason to lose the marker.
void a_marker_holds_an_unsteady_sample_together() {
  int lost = sum_over_samples([](Random &random) {
    int count = 0;
    for (bool fades : {false, false, true}) {
      auto draw = [&, in_view = log_between(5, 150, random)] {
        Spots spots = scatter(in_view, 100, random);
        for (Spot &spot : spots) spot.peak *= log_between(0.3, 1.5, random);
        return spots;
      };

      Spots spots = draw();
      double turnover = fades ? 0 : log_between(0.03, 1, random), peak = log_between(4000, 10000, random);
      stacker::Stacker stacker({side, side});
      for (int frame = 0; frame < 20; frame++) {
        Spots fresh = draw();
        for (size_t i = 0; i < spots.size(); i++) {
          if (between(0, 1, random) < turnover) spots[i] = fresh[i];
          if (fades) spots[i].peak *= 0.88;
        }
        stacker.push(ordinary.expose(creeping(with(spots, {100, 140, peak}), 2, frame), random));
      }
      count += 20 - frames_followed(stacker);
    }
    return count;
  });

  expect(lost == 0, "a marker places every frame, but " + std::to_string(lost) + " were lost");
}

int main() {
  for (int peak : {2000, 10000}) a_new_view_starts_a_stack_behind_a_marker(peak);
  no_marker_hides_a_change_of_view();
  for (int change : {66, 67, 68, 69}) a_new_view_is_noticed_just_after_drift_starts_a_stack(change);
  a_sample_that_has_held_still_has_in_the_next_stack();
  a_sample_may_appear_around_a_marker();

  a_marker_that_creeps_is_followed("alone", Rest::missing);
  a_marker_that_creeps_is_followed("with a clear sample", Rest::clear);
  a_marker_that_creeps_is_followed("among new spots", Rest::new_in_every_frame);
  a_marker_holds_an_unsteady_sample_together();
  return has_failed;
}
