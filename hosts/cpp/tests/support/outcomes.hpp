// How the tests write down what the library did, and what they ask of its pictures.
#pragma once

#include <atomic>
#include <cstring>

#include "spots.hpp"
#include "stacker.hpp"
#include "trials.hpp"

inline char letter_of(const stacker_Rejection &reason) {
  switch (reason.kind) {
    case stacker_Rejection_too_little_detail: return 't';
    case stacker_Rejection_ambiguous: return 'm';
    case stacker_Rejection_jolted: return 'j';
    case stacker_Rejection_blurred: return 'b';
    case stacker_Rejection_different_view: return 'd';
  }
  throw std::invalid_argument("unknown rejection");
}

// A frame that starts a stack is an s, and one that's added is an a. A rejected one has the letter
// of its reason. So "saddsa" is a session whose view changes in frame 2.
inline char letter_of(const stacker::Outcome &outcome) {
  if (outcome.kind == stacker_Outcome_rejected) return letter_of(outcome.rejected);
  return outcome.kind == stacker_Outcome_added ? 'a' : 's';
}

inline bool is_rejected(const stacker::Outcome &outcome) { return outcome.kind == stacker_Outcome_rejected; }

// Writes (2, -1) as "2,-1", and (2, 0) as just "2".
inline std::string text_of(stacker_Shift shift) {
  return std::to_string(shift.x) + (shift.y == 0 ? "" : "," + std::to_string(shift.y));
}

// Writes its letter, and then its shift if it was added, as in "a2,-1".
inline std::string text_of(const stacker::Outcome &outcome) {
  char letter = letter_of(outcome);
  return letter + (letter == 'a' ? text_of(outcome.added) : "");
}

inline std::string added_at(int x, int y) { return "a" + text_of(stacker_Shift{x, y}); }

// Returns why a call was refused, or nothing if it wasn't.
template <typename Call>
std::string refusal_of(Call call) try {
  call();
  return "";
} catch (const std::invalid_argument &refusal) {
  return refusal.what();
}

// It compares bits, since a mean may be NaN.
inline bool are_identical(const stacker::Picture &a, const stacker::Picture &b) {
  return a.counts == b.counts &&
         std::memcmp(a.mean.data(), b.mean.data(), a.mean.size() * sizeof(float)) == 0;
}

// Returns the frames of the current picture, if there is one.
inline std::vector<stacker::DriftPoint> drift_of(const stacker::Stacker &stacker) {
  return stacker.picture().value_or(stacker::Picture{}).drift;
}

inline bool has_stayed_put(const stacker::Stacker &stacker) {
  auto drift = drift_of(stacker);
  return std::all_of(drift.begin(), drift.end(), [](auto point) { return text_of(point.shift) == "0"; });
}

inline bool is_within_a_pixel(stacker_Shift shift, Place truth) {
  return std::abs(shift.x - truth.x) <= 1 && std::abs(shift.y - truth.y) <= 1;
}

// Returns how many frames of a creeping sample are in the current picture, with the right shift.
inline int frames_in_place(const stacker::Stacker &stacker) {
  auto drift = drift_of(stacker);
  return std::count_if(drift.begin(), drift.end(), [&](stacker::DriftPoint point) {
    return is_within_a_pixel(point.shift, usual_creep.times(point.frame - drift[0].frame));
  });
}

// Returns how many frames of a creeping sample were accepted, or 0 unless they form one stack with
// every shift right.
inline int frames_followed(stacker::Stacker &stacker) {
  int accepted = drift_of(stacker).size();
  return stacker.take_finished().empty() && frames_in_place(stacker) == accepted ? accepted : 0;
}

// `trial` draws a sample, pushes that many frames of it, and returns their `frames_followed`.
template <typename Trial>
void expect_to_stack_well(const std::string &name, int frames, Trial trial) {
  std::atomic<int> spoiled{0};
  int accepted = sum_over_samples([&](Random &random) {
    int followed = trial(random);
    if (followed == 0) spoiled++;
    return followed;
  });

  expect(spoiled == 0, name + ": each sample gives one stack, with every shift within a pixel, but " +
                           std::to_string(spoiled) + " didn't");
  expect(accepted >= 0.9 * samples * frames,
         name + ": 90% of frames are accepted, and not just " + std::to_string(accepted));
}
