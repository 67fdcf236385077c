// A C++17 wrapper for the generated stacker.h. It frees what the library allocates, and throws.
#pragma once

#include <optional>
#include <stdexcept>
#include <string>
#include <vector>

// Without this the C types are hidden, and g++ warns about every class that holds one.
#ifndef STET_HIDES_NOTHING
#define STET_HIDES_NOTHING
#endif
#include "stacker.h"

namespace stacker {

using DriftPoint = stacker_DriftPoint;
using Outcome = stacker_Outcome;
using Pixel = stacker_Pixel;
using RejectedFrame = stacker_RejectedFrame;

// stacker.h explains each field of these two.
struct Settings {
  int64_t width;
  int64_t height;
  int64_t max_step = stacker_default_max_step;
  int64_t settle_frames = stacker_default_settle_frames;
};

struct Picture {
  int64_t width;
  int64_t height;
  std::vector<float> mean;
  std::vector<uint32_t> counts;
  std::vector<DriftPoint> drift;
};

inline const char *describe(const stacker_Rejection &reason) {
  switch (reason.kind) {
    case stacker_Rejection_too_little_detail: return "too little detail";
    case stacker_Rejection_ambiguous: return "ambiguous";
    case stacker_Rejection_jolted: return "jolted";
    case stacker_Rejection_blurred: return "blurred";
    case stacker_Rejection_different_view: return "different view";
  }
  throw std::invalid_argument("unknown rejection");
}

// Like a standard container, it needs a lock if one thread changes it while another uses it.
// Bad arguments throw std::invalid_argument and change nothing. If the library runs out of memory
// it throws std::runtime_error, and when that happens in push, the stacker is lost. If a result
// can't be copied it throws std::bad_alloc, and the call can be tried again.
class Stacker {
 public:
  explicit Stacker(const Settings &settings, const std::vector<Pixel> &stuck = {}) {
    stacker_Settings plain{};
    plain.width = settings.width;
    plain.height = settings.height;
    plain.max_step = settings.max_step;
    plain.settle_frames = settings.settle_frames;

    stacker_StackerOrBadSettings made;
    check(stacker_try_Stacker_new(nullptr, &plain, {stuck.data(), stuck.size()}, &made));
    if (made.kind != stacker_StackerOrBadSettings_ok) throw std::invalid_argument(why(made.failed));
    handle_ = made.ok;
  }

  Stacker(const Stacker &) = delete;
  Stacker &operator=(const Stacker &) = delete;

  ~Stacker() {
    drop_untaken();
    if (!is_lost_) stacker_drop_Stacker(&handle_);
  }

  // The pixels aren't kept, so the camera may reuse its buffer as soon as this returns.
  Outcome push(const uint16_t *pixels, size_t count) {
    check_not_lost();
    stacker_OutcomeOrWrongSize result;
    stacker_TryStatus status = stacker_try_Stacker_push(nullptr, &handle_, {pixels, count}, &result);
    is_lost_ = status != stacker_RETURNED;
    check(status);
    if (result.kind == stacker_OutcomeOrWrongSize_ok) return result.ok;
    throw std::invalid_argument("a frame needs " + std::to_string(result.failed.expected) +
                                " pixels, not " + std::to_string(result.failed.given));
  }

  Outcome push(const std::vector<uint16_t> &pixels) { return push(pixels.data(), pixels.size()); }

  std::optional<Picture> picture() const {
    check_not_lost();
    stacker_PictureOrNone result;
    check(stacker_try_Stacker_picture(nullptr, &handle_, &result));
    Dropper dropper{&result, stacker_drop_PictureOrNone};
    if (!result.is_some) return std::nullopt;
    return copy_of(result.value);
  }

  std::vector<Picture> take_finished() {
    check_not_lost();
    untaken_.reserve(untaken_.size() + 1);
    untaken_.push_back(stacker_Stacker_take_finished(&handle_));
    std::vector<Picture> pictures;
    for (const stacker_PictureList &list : untaken_) {
      for (size_t i = 0; i < list.size; i++) pictures.push_back(copy_of(list.data[i]));
    }
    drop_untaken();
    return pictures;
  }

  std::vector<RejectedFrame> rejections() const {
    check_not_lost();
    stacker_RejectedFrameList result;
    check(stacker_try_Stacker_rejections(nullptr, &handle_, &result));
    Dropper dropper{&result, stacker_drop_RejectedFrameList};
    return {result.data, result.data + result.size};
  }

 private:
  // Frees a result even if copying it throws.
  template <typename T>
  struct Dropper {
    Dropper(T *value, void (*drop)(T *)) : value(value), drop(drop) {}
    ~Dropper() { drop(value); }
    T *value;
    void (*drop)(T *);
  };

  static Picture copy_of(const stacker_Picture &from) {
    return {from.width,
            from.height,
            {from.mean.data, from.mean.data + from.mean.size},
            {from.counts.data, from.counts.data + from.counts.size},
            {from.drift.data, from.drift.data + from.drift.size}};
  }

  static const char *why(stacker_BadSettings problem) {
    switch (problem) {
      case stacker_BadSettings_frame_size: return "width and height must be from 64 to 65535";
      case stacker_BadSettings_max_step: return "max_step must be from 1 to 65535";
      case stacker_BadSettings_settle_frames: return "settle_frames must be at least 2";
      case stacker_BadSettings_stuck_pixel_outside_frame: return "a stuck pixel is outside the frame";
      case stacker_BadSettings_calibration_size: return "the calibration is for frames of another size";
    }
    return "unknown problem with the settings";
  }

  static void check(stacker_TryStatus status) {
    if (status != stacker_RETURNED) throw std::runtime_error(stacker_stopped());
  }

  void check_not_lost() const {
    if (is_lost_) throw std::runtime_error("an earlier push stopped, so this stacker is lost");
  }

  void drop_untaken() {
    for (stacker_PictureList &list : untaken_) stacker_drop_PictureList(&list);
    untaken_.clear();
  }

  stacker_Stacker handle_;

  // Pictures that the library has handed over. They wait here if copying them throws.
  std::vector<stacker_PictureList> untaken_;
  bool is_lost_ = false;
};

}  // namespace stacker
