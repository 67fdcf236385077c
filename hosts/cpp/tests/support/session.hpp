// Sessions in which it's known where the sample is. A marker may stay put over it.
#pragma once

#include <optional>

#include "lists.hpp"
#include "marks.hpp"

constexpr Spot middle_marker{127.5, 127.5, 3000, 3};

// Frames that are smaller than `side` show the middle of the light.
struct Session {
  Session(Random &random, stacker::Settings settings = {side, side}, const List &listed = {})
      : stacker(settings, listed), random(random), settings(settings) {}

  stacker::Stacker stacker;
  std::optional<Spot> marker = middle_marker;

  // It has a `letter_of` for each frame, or an x for one that was added over a pixel out of place.
  std::string letters;

  // Pushes a frame whose sample is at `truth`, or one that has no right place.
  void show(Light light, std::optional<Place> truth) {
    if (marker) light = with(std::move(light), *marker);
    Light seen;
    int left = (side - settings.width) / 2, top = (side - settings.height) / 2;
    for (int y = top; y < top + settings.height; y++) {
      for (int x = left; x < left + settings.width; x++) seen.push_back(light[y * side + x]);
    }
    push(camera.expose(seen, random), truth);
  }

  void push(const Frame &pixels, std::optional<Place> truth) {
    stacker::Outcome outcome = stacker.push(pixels);
    char letter = letter_of(outcome);
    if (letter == 's') origin = truth;
    letters += letter == 'a' && truth && !is_in_place(outcome.added, *truth) ? 'x' : letter;
  }

  void show(const Spots &spots, Place at) { show(light_at(spots, at), at); }

  int count(const std::string &any_of, size_t first = 0) const {
    return std::count_if(letters.begin() + first, letters.end(),
                         [&](char letter) { return any_of.find(letter) != std::string::npos; });
  }

  // Returns whether a stack has ended with fewer frames than were set, or with no limit, at all.
  bool is_split() const {
    int accepted = 0, limit = settings.frames_per_picture;
    for (char letter : letters) {
      if (letter == 's' && accepted > 0 && (limit == 0 || accepted % limit != 0)) return true;
      accepted += letter == 's' || letter == 'a' || letter == 'x';
    }
    return false;
  }

 private:
  // If a stack's first frame has no right place, the others only have to agree with each other.
  bool is_in_place(stacker_Shift shift, Place truth) {
    if (!origin) origin = Place{truth.x - shift.x, truth.y - shift.y};
    return is_within_a_pixel(shift, {truth.x - origin->x, truth.y - origin->y});
  }

  Random &random;
  stacker::Settings settings;
  Marked camera;
  std::optional<Place> origin;
};

// A marker of any kind, anywhere in the view.
inline Spot any_marker(Random &random) {
  return {between(30, 226, random), between(30, 226, random), log_between(2000, 10000, random),
          log_between(2, 4, random)};
}

// A step in any direction, which is from `least` to `most` pixels along x or y, whichever is more.
inline Place any_step(double least, double most, Random &random) {
  double along = log_between(least, most, random) * (random() % 2 ? 1 : -1);
  double aside = along * between(-1, 1, random);
  return random() % 2 ? Place{along, aside} : Place{aside, along};
}

// Half of them have no limit on the frames per picture.
inline stacker::Settings any_settings(Random &random, int size = side) {
  stacker::Settings settings{size, size};
  settings.frames_per_picture = random() % 2 ? 0 : 1 + random() % 8;
  return settings;
}
