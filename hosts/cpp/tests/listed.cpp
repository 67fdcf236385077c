// Tests the built library on cameras with much of the frame listed as stuck.
#include "support/session.hpp"

List border(int width) {
  return list_of([=](int x, int y) { return std::min({x, y, side - 1 - x, side - 1 - y}) < width; });
}

List scattered(double share, Random &random) {
  return list_of([&](int, int) { return fraction(random) < share; });
}

void empty_frames_are_rejected(const std::string &name, std::function<List(Random &)> draw_list) {
  for (int background : {2, 200}) {
    int passed = sum_over_samples([&](Random &random) {
      stacker::Stacker stacker({side, side}, draw_list(random));
      for (int frame = 0; frame < 10; frame++) {
        Light empty(side * side, background);
        if (letter_of(stacker.push(ordinary.expose(empty, random))) != 't') return false;
      }
      return !stacker.picture();
    });

    expect(passed == samples, name + ", on " + std::to_string(background) +
                                  ": empty frames have too little detail, and not just in " +
                                  std::to_string(passed) + " sessions");
  }
}

void a_faint_sample_stacks_well(const std::string &name, const List &list) {
  expect_to_stack_well(name, 20, [&](Random &random) {
    Spots spots = scatter(100, 8, random);
    stacker::Stacker stacker({side, side}, list);
    for (int frame = 0; frame < 20; frame++) {
      stacker.push(ordinary.expose(creeping(spots, 2, frame), random));
    }
    return frames_followed(stacker);
  });
}

// Draws pixels of some kind to list, which may be a few of them or nearly all.
List any_list(Random &random, bool *is_grid = nullptr) {
  auto upto = [&](int most) { return 1 + int(random() % most); };
  int period = 1 + upto(upto(60)), across = upto(period - 1), down = upto(period) - 1;
  int near = upto(120), far = near + upto(60), x = upto(side), y = upto(side);
  int kind = random() % 9;
  if (is_grid) *is_grid = 3 <= kind && kind <= 6;
  switch (kind) {
    case 0: return border(near);
    case 1: return field_stop(far, 64 + x / 2, 64 + y / 2);
    case 2: return scattered(upto(100) / 100.0, random);
    case 3: return list_of([&](int x, int y) { return x % period < across || y % period < down; });
    case 4: return list_of([&](int x, int y) { return x % period < across && y % period <= down; });
    case 5: return list_of([&](int x, int y) { return (x / across + y / across) % 2 == 0; });
    case 6: return list_of([&](int x, int y) { return (x + y) % period < across; });
    case 7: return list_of([&](int i, int j) { return std::abs(i - x) < near && std::abs(j - y) < far; });
    default:
      return list_of([&](int x, int y) {
        double radius = std::hypot(x - 128, y - 128);
        return near < radius && radius < far;
      });
  }
}

// Draws one list or two, the camera, its stripes, and how much light there is and how even.
void an_empty_frame_is_rejected_whatever_is_listed() {
  int passed = sum_over_samples([](Random &random) {
    int count = 0;
    for (int trial = 0; trial < 12; trial++) {
      List list = any_list(random), more = random() % 3 ? List{} : any_list(random);
      list.insert(list.end(), more.begin(), more.end());

      bool is_dark = random() % 2;
      Sensor camera = !is_dark ? Sensor{1, 500, 3} : random() % 2 ? Sensor{16} : multiplying;
      double background = is_dark ? log_between(0.001, 3, random) : log_between(1, 1000, random);
      double falloff = random() % 2 * log_between(1e-6, 1e-4, random);
      Light light(side * side);
      for (int at = 0; at < side * side; at++) {
        double x = at % side - 110, y = at / side - 140;
        light[at] = background * std::exp(-falloff * (x * x + y * y));
      }

      std::vector<int> offsets(2 * side);
      int stripes = is_dark || random() % 2 ? 1 : 1 + random() % 30;
      for (int &offset : offsets) offset = random() % stripes;

      stacker::Stacker stacker({side, side}, list);
      for (int frame = 0; frame < 4; frame++) {
        Frame pixels = camera.expose(light, random);
        for (int at = 0; at < side * side; at++) {
          pixels[at] += offsets[at % side] + offsets[side + at / side];
        }
        count += letter_of(stacker.push(pixels)) != 't';
      }
    }
    return count;
  });

  expect(passed == 0, "no empty frame has detail, but " + std::to_string(passed) + " had");
}

// Each sample is shown to a camera with a drawn border or field stop, and to one that's cropped to
// the square inside it. The brightness is drawn from both sides of what can be stacked.
void listing_an_edge_is_as_good_as_cropping_it() {
  std::atomic<int> when_cropped{0};
  int when_listed = sum_over_samples([&](Random &random) {
    int count = 0;
    for (bool is_round : {false, true}) {
      int inset = 30 + random() % 40, inside = side - 2 * inset;
      List list = is_round ? field_stop(inside / std::sqrt(2)) : border(inset);
      Spots spots = scatter(100, log_between(5, 12, random), random);
      stacker::Stacker listed({side, side}, list), cropped({inside, inside});
      for (int frame = 0; frame < 20; frame++) {
        Frame pixels = ordinary.expose(creeping(spots, 2, frame), random), crop;
        for (int y = inset; y < side - inset; y++) {
          crop.insert(crop.end(), &pixels[y * side + inset], &pixels[y * side + side - inset]);
        }
        listed.push(pixels);
        cropped.push(crop);
      }
      count += frames_followed(listed);
      when_cropped += frames_followed(cropped);
    }
    return count;
  });

  expect(when_cropped >= samples * 20, "half of the cropped frames are stacked");
  expect(when_listed >= 0.97 * when_cropped, "cropping stacks " + std::to_string(when_cropped) +
                                                 " frames, but listing " + std::to_string(when_listed));
}

// Refusing every frame would pass the tests of empty ones. A dense grid can hold a shift back by
// over a pixel, as README.md says, so there we only ask that every frame is stacked.
void a_clear_sample_is_followed_past_what_is_listed() {
  int wrong = sum_over_samples([](Random &random) {
    int count = 0;
    for (int trial = 0; trial < 4; trial++) {
      bool is_grid;
      List list = any_list(random, &is_grid);
      while (list.size() > side * side / 3) list = any_list(random, &is_grid);
      Spots spots = clear_sample(random);
      stacker::Stacker stacker({side, side}, list);
      for (int frame = 0; frame < 8; frame++) {
        stacker.push(ordinary.expose(creeping(spots, 2, frame), random));
      }
      count += (is_grid ? int(drift_of(stacker).size()) : frames_followed(stacker)) != 8;
    }
    return count;
  });

  expect(wrong == 0, "a clear sample is followed, but " + std::to_string(wrong) + " weren't");
}

// The edge of the stop is in another part of the sample after the jump.
void a_field_stop_hides_no_jolt_and_makes_none() {
  int passed = sum_over_samples([](Random &random) {
    Spots spots = clear_sample(random);
    stacker::Stacker stacker({side, side}, field_stop(110));
    auto push = [&](const std::vector<Stay> &stays) {
      return stacker.push(ordinary.expose(light_of(spots, 2, stays), random));
    };

    for (int frame = 0; frame < 3; frame++) push(still);
    if (!is_rejected(push({{0.7, 0, 0}, {0.3, 30, -12}}))) return false;
    push(still);
    for (int frame = 0; frame < 3; frame++) push({{1, 35, -25}});
    std::vector<stacker::DriftPoint> drift = stacker.picture()->drift;
    return drift.size() == 5 && text_of(drift[4].shift) == "35,-25";
  });

  expect(passed == samples, "behind a field stop, a knock is rejected and a jump goes on");
}

// Draws the listed blocks and lines, and the strength of the camera's stripes, up to three times the
// noise. An empty view comes first, and then a faint sample.
void listed_pixels_dont_sway_a_striped_camera() {
  int wrong = sum_over_samples([](Random &random) {
    int count = 0;
    for (int trial = 0; trial < 3; trial++) {
      std::vector<stacker::Pixel> listed;
      for (int blocks = 1 + random() % 4; blocks > 0; blocks--) {
        int wide = 1 + random() % 50, tall = 1 + random() % 50;
        int left = random() % (side - wide), top = random() % (side - tall);
        for (int i = 0; i < wide * tall; i++) listed.push_back({left + i % wide, top + i / wide});
      }

      std::normal_distribution<double> stripe(0, 1 + random() % 16);
      std::vector<int> offsets(2 * side);
      for (int &offset : offsets) offset = stripe(random);
      auto expose = [&](const Light &light) {
        Frame pixels = Sensor{1, 500, 3}.expose(light, random);
        for (int at = 0; at < side * side; at++) {
          pixels[at] += offsets[at % side] + offsets[side + at / side];
        }
        return pixels;
      };

      Spots spots = scatter(100, 30, random);
      stacker::Stacker stacker({side, side}, listed);
      count += !is_rejected(stacker.push(expose(Light(side * side, 20))));
      stacker.push(expose(light_of(spots, 20, {{1, 0, 0}})));
      for (int frame = 1; frame < 6; frame++) {
        Stay crept{1, 1.0 * frame, -1.0 * frame};
        stacker::Outcome outcome = stacker.push(expose(light_of(spots, 20, {crept})));
        count += text_of(outcome) != added_at(frame, -frame);
      }
    }
    return count;
  });

  expect(wrong == 0, "listed pixels sway no frame, but " + std::to_string(wrong) + " went wrong");
}

// Every pixel is listed, but for one square. It takes 1,024 working pixels to show any detail.
void a_working_square_gives(const std::string &expected, int size) {
  List listed = list_of([=](int x, int y) { return std::min(x, y) < 100 || std::max(x, y) >= 100 + size; });
  expect_of_each_sample("a square of " + std::to_string(size) + " gives " + expected, [&](Random &random) {
    Spots spots = wide_sample(random, 400);
    Session session(random, {side, side}, listed);
    session.marker.reset();
    for (int frame = 0; frame < 5; frame++) session.show(spots, {});
    if (session.letters != expected) return session.letters;

    int pictured = drift_of(session.stacker).size();
    return pictured == session.count("sa") ? "" : std::to_string(pictured) + " frames in the picture";
  });
}

int main() {
  empty_frames_are_rejected("a border", [](Random &) { return border(24); });
  empty_frames_are_rejected("a field stop", [](Random &) { return field_stop(124); });
  empty_frames_are_rejected("a fifth", [](Random &random) { return scattered(0.2, random); });
  a_faint_sample_stacks_well("a border", border(24));
  a_faint_sample_stacks_well("a field stop", field_stop(124));
  an_empty_frame_is_rejected_whatever_is_listed();
  listing_an_edge_is_as_good_as_cropping_it();
  a_clear_sample_is_followed_past_what_is_listed();
  a_field_stop_hides_no_jolt_and_makes_none();
  listed_pixels_dont_sway_a_striped_camera();
  a_working_square_gives("ttttt", 31);
  a_working_square_gives("saaaa", 64);
  return has_failed;
}
