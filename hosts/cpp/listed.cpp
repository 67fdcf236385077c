// Tests the built library on cameras with much of the frame listed as stuck.
#include <functional>

#include "spots.hpp"

using List = std::vector<stacker::Pixel>;

List list_of(const std::function<bool(int, int)> &is_listed) {
  List list;
  for (int at = 0; at < side * side; at++) {
    if (is_listed(at % side, at / side)) list.push_back({at % side, at / side});
  }
  return list;
}

List border(int width) {
  return list_of([=](int x, int y) { return std::min({x, y, side - 1 - x, side - 1 - y}) < width; });
}

List field_stop(double radius, double middle_x = 127.5, double middle_y = 127.5) {
  return list_of([=](int x, int y) { return std::hypot(x - middle_x, y - middle_y) > radius; });
}

List scattered(double share, Random &random) {
  return list_of([&](int, int) { return random() / 4294967296.0 < share; });
}

bool has_too_little_detail(const stacker::Outcome &outcome) {
  return outcome.kind == stacker_Outcome_rejected &&
         outcome.rejected.kind == stacker_Rejection_too_little_detail;
}

void empty_frames_are_rejected(const std::string &name, std::function<List(Random &)> draw_list) {
  for (int background : {2, 200}) {
    int passed = sum_over_samples([&](Random &random) {
      stacker::Stacker stacker({side, side}, draw_list(random));
      for (int frame = 0; frame < 10; frame++) {
        Light empty(side * side, background);
        if (!has_too_little_detail(stacker.push(ordinary.expose(empty, random)))) return false;
      }
      return !stacker.picture();
    });

    expect(passed == samples, name + ", on " + std::to_string(background) +
                                  ": empty frames have too little detail, and not just in " +
                                  std::to_string(passed) + " sessions");
  }
}

void a_faint_sample_stacks_well(const std::string &name, const List &list) {
  expect_to_stack_well(name, 20, [&](Random &random) {
    std::vector<Spot> spots = scatter(100, 8, random);
    stacker::Stacker stacker({side, side}, list);
    for (int frame = 0; frame < 20; frame++) {
      stacker.push(ordinary.expose(creeping(spots, 2, frame), random));
    }
    return frames_followed(stacker);
  });
}

int main() {
  empty_frames_are_rejected("a border", [](Random &) { return border(24); });
  empty_frames_are_rejected("a field stop", [](Random &) { return field_stop(124); });
  empty_frames_are_rejected("a fifth", [](Random &random) { return scattered(0.2, random); });
  a_faint_sample_stacks_well("a border", border(24));
  a_faint_sample_stacks_well("a field stop", field_stop(124));
  return has_failed;
}
