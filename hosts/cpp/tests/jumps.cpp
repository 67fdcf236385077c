// Tests whether a stack goes on after the sample has jumped and stayed.
#include "support/outcomes.hpp"

// Six frames, and then the sample jumps and stays. Returns the outcomes of the next three, in which
// a wrong shift is an x.
std::string outcomes_of_jump(const Spots &spots, int right, int down, Random &random) {
  stacker::Stacker stacker({side, side});
  for (int frame = 0; frame < 6; frame++) stacker.push(ordinary.expose(light_of(spots, 2, still), random));

  std::string outcomes;
  for (int frame = 6; frame < 9; frame++) {
    Light light = light_of(spots, 2, {{1, 1.0 * right, 1.0 * down}});
    stacker::Outcome outcome = stacker.push(ordinary.expose(light, random));
    bool is_misplaced = letter_of(outcome) == 'a' && text_of(outcome) != added_at(right, down);
    outcomes += is_misplaced ? 'x' : letter_of(outcome);
  }
  return outcomes;
}

void a_jump_gives(const std::string &expected, const std::string &name, Spots (*draw)(Random &)) {
  int passed = sum_over_samples(
      [&](Random &random) { return outcomes_of_jump(draw(random), 12, -8, random) == expected; });
  expect(passed == samples, "a jump of " + name + " gives " + expected + ", and not just " +
                                std::to_string(passed) + " times");
}

// The spots are well apart, and of any brightness and width.
void it_takes_three_spots_to_go_on_after_a_jump() {
  std::atomic<int> doubted{0};
  int wrong = sum_over_samples([&](Random &random) {
    int count = 0;
    for (size_t number : {1, 1, 2, 2, 3, 3, 4}) {
      Spots spots;
      while (spots.size() < number) {
        Spot spot{between(50, 206, random), between(50, 206, random), log_between(100, 10000, random),
                  log_between(1.5, 5, random)};
        auto is_near = [&](Spot other) { return std::hypot(other.x - spot.x, other.y - spot.y) < 50; };
        if (std::none_of(spots.begin(), spots.end(), is_near)) spots.push_back(spot);
      }

      int right = 6 + random() % 15, down = random() % 41 - 20;
      std::string outcomes = outcomes_of_jump(spots, right, down, random);
      if (number >= 3 && outcomes == "jja") continue;
      count += outcomes != "jjs";
      doubted += number >= 3;
    }
    return count;
  });

  expect(wrong == 0, "it takes three spots, but " + std::to_string(wrong) + " jumps went wrong");

  // The streaks through a few bright beads can seem to differ, and doubt starts a new stack.
  expect(doubted <= 1, "three spots are enough, but " + std::to_string(doubted) + " times weren't");
}

// The stage jumps, and stays. Each view has dim or clear spots of uneven brightness, and up to three
// specks that are up to 100 times as bright. The specks line up, whether or not the rest does.
void a_jump_only_goes_on_in_the_same_view() {
  std::atomic<int> split{0};
  int mixed = sum_over_samples([&](Random &random) {
    int count = 0;
    for (int trial = 0; trial < 4; trial++) {
      double peak = log_between(20, 100, random);
      Spots specks(random() % 4);
      for (Spot &speck : specks) {
        speck = {log_between(60, 190, random), log_between(60, 190, random), peak * log_between(5, 100, random)};
      }
      auto draw_view = [&, in_view = log_between(20, 200, random)] {
        Spots spots = scatter(in_view, peak, random);
        for (Spot &spot : spots) spot.peak *= log_between(0.5, 2, random);
        spots.insert(spots.end(), specks.begin(), specks.end());
        return spots;
      };

      Spots first = draw_view(), second = draw_view();
      Stay jumped{1, log_between(6, 40, random), 20 - log_between(1, 40, random)};
      auto goes_on_with = [&](const Spots &spots) {
        stacker::Stacker stacker({side, side});
        for (int frame = 0; frame < 5; frame++) {
          Light light = frame < 2 ? light_of(first, 2, {{1, 0, 0}}) : light_of(spots, 2, {jumped});
          stacker.push(ordinary.expose(light, random));
        }
        std::vector<stacker::DriftPoint> drift = stacker.picture()->drift;
        return drift.front().frame < 2 && drift.back().frame >= 2;
      };
      split += !goes_on_with(first);
      count += goes_on_with(second);
    }
    return count;
  });

  expect(mixed == 0, "no picture mixes two views, but " + std::to_string(mixed) + " did");
  expect(split == 0, "a view that jumped goes on, but " + std::to_string(split) + " didn't");
}

int main() {
  a_jump_gives("jjs", "one spot", [](Random &) { return Spots{{128, 128, 100}}; });
  a_jump_gives("jjs", "two spots", [](Random &) { return Spots{{128, 128, 100}, {70, 160, 100}}; });
  a_jump_gives("jja", "ten spots", [](Random &random) { return scatter(10, 100, random); });
  a_jump_gives("jja", "a clear sample", clear_sample);
  a_jump_gives("jja", "a faint sample", [](Random &random) { return scatter(100, 12, random); });
  it_takes_three_spots_to_go_on_after_a_jump();
  a_jump_only_goes_on_in_the_same_view();
  return has_failed;
}
