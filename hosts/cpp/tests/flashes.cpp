// Tests the built library on sessions with a marker, and flashes of even light.
#include <set>

#include "support/session.hpp"

void a_flash_misplaces_no_frame(double creep) {
  expect_of_each_sample("a flash misplaces no frame at a creep of " + std::to_string(creep), [&](Random &random) {
    Spots spots = wide_sample(random);
    Session session(random);
    for (int frame = 0; frame < 30; frame++) {
      Place at{creep * frame, 0};
      session.show(light_at(spots, at, frame == 10 ? 1500 : 2), at);
    }

    return session.count("sx") == 1 && session.count("a", 11) == 19 ? "" : session.letters;
  });
}

void a_flash_hides_no_change_of_view() {
  expect_of_each_sample("a new view is noticed after a flash", [](Random &random) {
    Spots views[] = {wide_sample(random), wide_sample(random)};
    Session session(random);
    for (int frame = 0; frame < 20; frame++) {
      session.show(light_at(views[frame >= 13], {}, frame == 10 ? 1500 : 2), Place{});
    }

    return session.count("sx") == 2 && session.letters.substr(11) == "aaddsaaaa" ? "" : session.letters;
  });
}

// The flash may be so bright that only the marker shows, and may be the first frame of a picture or
// of a stack that drift starts. A few frames later the view changes.
void frames_after_any_flash_are_judged_as_if_there_had_been_none() {
  expect_of_each_sample("no flash changes what becomes of later frames", [](Random &random) {
    for (int trial = 0; trial < 10; trial++) {
      Spots first = wide_sample(random), second = wide_sample(random);
      Session session(random, trial == 0 ? stacker::Settings{side, side} : any_settings(random));
      session.marker = any_marker(random);
      Place step = trial == 0 ? Place{3, 0} : any_step(0.03, 3, random);
      int flash = trial == 0 ? 22 : 2 + random() % 8;
      int change = std::max(flash, 5) + (trial == 0 ? 25 : 2 + random() % 3);

      // As after any rejected frame, two steps that come to over `max_step` are a jump.
      bool may_jump = 2 * std::max(std::abs(step.x), std::abs(step.y)) > 4;
      if (may_jump) change += 2;
      for (int frame = 0; frame < change + 3; frame++) {
        Place at = step.times(frame);
        double background = frame == flash ? log_between(100, 40000, random) : 2;
        session.show(light_at(frame < change ? first : second, at, background), at);
      }

      std::string good = session.letters.substr(0, change);
      size_t after = flash + 1;
      if (may_jump && good[flash] != 'a' && good[flash] != 's') after = good.find_first_not_of('j', after);
      good.erase(flash, std::min<size_t>(after - flash, 3));
      if (session.count("x") > 0 || good.find_first_not_of("sa") != std::string::npos ||
          session.letters.substr(change) != "dds") {
        return session.letters;
      }
    }
    return std::string();
  });
}

// Nothing shows yet that the marker stays put, so the sample has to be seen through the flash.
void a_flash_may_come_first() {
  expect_of_each_sample("a flash in frame 0 or 1 misplaces no frame", [](Random &random) {
    for (int flash : {0, 0, 1}) {
      Spots spots = wide_sample(random);
      Session session(random);
      Place step = any_step(1, 3, random);
      for (int frame = 0; frame < 5; frame++) {
        Place at = step.times(frame);
        session.show(light_at(spots, at, frame == flash ? between(100, 1500, random) : 2), at);
      }

      if (session.letters != "saaaa") return session.letters;
    }
    return std::string();
  });
}

// Only the marker shows through the glare, but it has kept with the sample.
void a_marker_that_creeps_places_frames_in_glare() {
  expect_of_each_sample("a marker that creeps places frames in glare", [](Random &random) {
    Spots spots = wide_sample(random);
    Session session(random);
    Place step = any_step(0.1, 3, random);
    double glare = log_between(1000, 20000, random);
    for (int frame = 0; frame < 16; frame++) {
      Place at = step.times(frame);
      session.marker->x = 127.5 + at.x, session.marker->y = 127.5 + at.y;
      session.show(light_at(spots, at, frame < 7 ? 2 : glare), at);
    }

    return session.count("a") == 15 ? "" : session.letters;
  });
}

// The sample has moved apart from the marker, which therefore can't place a frame.
void lasting_glare_over_a_fixed_marker_starts_a_stack() {
  expect_of_each_sample("lasting glare over a fixed marker starts a stack", [](Random &random) {
    Spots spots = wide_sample(random);
    Session session(random);
    for (int frame = 0; frame < 11; frame++) {
      Place at{1.0 * frame, 0};
      session.show(light_at(spots, at, frame >= 8 ? 20000 : 2), at);
    }

    return session.letters == "saaaaaaatts" ? "" : session.letters;
  });
}

// Two steps of 2 pixels are within `max_step`. Two of 3 are a jump, which has to settle.
void a_rejected_flash_is_like_any_rejected_frame(double creep, const std::set<std::string> &endings) {
  expect_of_each_sample("a flash is rejected at a creep of " + std::to_string(creep), [&](Random &random) {
    Spots spots = wide_sample(random);
    Session session(random);
    for (int frame = 0; frame < 14; frame++) {
      Place at{creep * frame, 0};
      session.show(light_at(spots, at, frame == 8 ? 20000 : 2), at);
    }

    bool is_right = session.letters.substr(0, 8) == "saaaaaaa" && endings.count(session.letters.substr(8));
    return is_right ? "" : session.letters;
  });
}

int main() {
  for (double creep : {0.3, 1.0}) a_flash_misplaces_no_frame(creep);
  a_flash_hides_no_change_of_view();
  frames_after_any_flash_are_judged_as_if_there_had_been_none();
  a_flash_may_come_first();
  a_marker_that_creeps_places_frames_in_glare();
  lasting_glare_over_a_fixed_marker_starts_a_stack();
  a_rejected_flash_is_like_any_rejected_frame(2, {"taaaaa"});
  a_rejected_flash_is_like_any_rejected_frame(3, {"tjjaaa", "tjaaaa"});
  return has_failed;
}
