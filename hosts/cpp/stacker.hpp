// A C++17 wrapper for the generated stacker.h. It frees what the library allocates, and throws.
#pragma once

#include <memory>
#include <optional>
#include <stdexcept>
#include <string>
#include <vector>

// Without this the C types are hidden, and g++ warns about every class that holds one.
#ifndef STET_HIDES_NOTHING
#define STET_HIDES_NOTHING
#endif
#include "stacker.h"

namespace stacker {

using DriftPoint = stacker_DriftPoint;
using Outcome = stacker_Outcome;
using Pixel = stacker_Pixel;
using RejectedFrame = stacker_RejectedFrame;

// stacker.h explains each field of these two.
struct Settings {
  int64_t width;
  int64_t height;
  int64_t max_step = stacker_default_max_step;
  int64_t settle_frames = stacker_default_settle_frames;
  int64_t frames_per_picture = stacker_default_frames_per_picture;
};

struct Picture {
  int64_t width;
  int64_t height;
  std::vector<float> mean;
  std::vector<uint32_t> counts;
  std::vector<DriftPoint> drift;
};

inline const char *describe(const stacker_Rejection &reason) {
  switch (reason.kind) {
    case stacker_Rejection_too_little_detail: return "too little detail";
    case stacker_Rejection_ambiguous: return "ambiguous";
    case stacker_Rejection_jolted: return "jolted";
    case stacker_Rejection_blurred: return "blurred";
    case stacker_Rejection_different_view: return "different view";
  }
  throw std::invalid_argument("unknown rejection");
}

namespace detail {

// Frees a result even if copying it throws.
template <typename T>
struct Dropper {
  Dropper(T *value, void (*drop)(T *)) : value(value), drop(drop) {}
  ~Dropper() { drop(value); }
  T *value;
  void (*drop)(T *);
};

inline void check(stacker_TryStatus status) {
  if (status != stacker_RETURNED) throw std::runtime_error(stacker_stopped());
}

inline std::string why(stacker_WrongSize problem) {
  return "a frame needs " + std::to_string(problem.expected) + " pixels, not " +
         std::to_string(problem.given);
}

inline const char *why(stacker_BadCalibration problem) {
  switch (problem) {
    case stacker_BadCalibration_frame_size: return "width and height must be from 64 to 65535";
    case stacker_BadCalibration_hot_margin: return "the hot margin must be from 0 to 65535";
    case stacker_BadCalibration_too_few_dark_frames: return "at least 10 dark frames are needed";
    case stacker_BadCalibration_too_few_flat_frames: return "at least 10 flat frames are needed, or none";
    case stacker_BadCalibration_flats_too_dim:
      return "the flat frames' 90th percentile response is under 100 counts";
    case stacker_BadCalibration_wrong_length:
      return "there must be one dark level and one sensitivity for each pixel";
    case stacker_BadCalibration_found_pixel_outside_frame: return "a found pixel is outside the frame";
    case stacker_BadCalibration_dark_level: return "a dark level isn't a number from 0 to 65535";
    case stacker_BadCalibration_sensitivity:
      return "a working pixel's sensitivity isn't a number from 0.25 to 4";
  }
  return "unknown problem with the calibration";
}

}  // namespace detail

// What's known of each of a camera's pixels, row by row. It never changes, so threads may share it.
class Calibration {
 public:
  // Makes one again from what was read back. Bad values throw std::invalid_argument.
  Calibration(int64_t width, int64_t height, const std::vector<double> &dark_levels,
              const std::vector<double> &sensitivities, const std::vector<Pixel> &found)
      : Calibration([&](stacker_CalibrationOrBadCalibration *made) {
          return stacker_try_Calibration_new(nullptr, width, height, lent(dark_levels),
                                             lent(sensitivities), {found.data(), found.size()}, made);
        }) {}

  // There's no move, which would leave one empty.
  Calibration(const Calibration &) = default;
  Calibration &operator=(const Calibration &) = default;

  int64_t width() const { return stacker_Calibration_size(handle_.get()).item0; }
  int64_t height() const { return stacker_Calibration_size(handle_.get()).item1; }

  std::vector<double> dark_levels() const {
    stacker_F64Slice values = stacker_Calibration_dark_levels(handle_.get());
    return {values.data, values.data + values.size};
  }

  std::vector<double> sensitivities() const {
    stacker_F64Slice values = stacker_Calibration_sensitivities(handle_.get());
    return {values.data, values.data + values.size};
  }

  std::vector<Pixel> found() const {
    stacker_PixelList result;
    detail::check(stacker_try_Calibration_found(nullptr, handle_.get(), &result));
    detail::Dropper dropper{&result, stacker_drop_PixelList};
    return {result.data, result.data + result.size};
  }

 private:
  friend class Calibrator;
  friend class Stacker;

  // Copies share one of these.
  struct Owner {
    ~Owner() {
      if (is_made) stacker_drop_Calibration(&made.ok);
    }
    stacker_CalibrationOrBadCalibration made;
    bool is_made = false;
  };

  template <typename Make>
  explicit Calibration(Make make) {
    auto owner = std::make_shared<Owner>();
    detail::check(make(&owner->made));
    owner->is_made = owner->made.kind == stacker_CalibrationOrBadCalibration_ok;
    if (!owner->is_made) throw std::invalid_argument(detail::why(owner->made.failed));
    handle_ = {owner, &owner->made.ok};
  }

  // With a capacity of 0, the library copies a list and leaves it as it is.
  static stacker_F64List lent(const std::vector<double> &values) {
    return {const_cast<double *>(values.data()), values.size(), 0};
  }

  std::shared_ptr<const stacker_Calibration> handle_;
};

// Takes in dark frames and, optionally, flat frames, in any order. A refusal throws
// std::invalid_argument and changes nothing, so more frames can be added afterward.
class Calibrator {
 public:
  Calibrator(int64_t width, int64_t height) {
    stacker_CalibratorOrBadCalibration made;
    detail::check(stacker_try_Calibrator_new(nullptr, width, height, &made));
    if (made.kind != stacker_CalibratorOrBadCalibration_ok) {
      throw std::invalid_argument(detail::why(made.failed));
    }
    handle_ = made.ok;
  }

  Calibrator(const Calibrator &) = delete;
  Calibrator &operator=(const Calibrator &) = delete;
  ~Calibrator() { stacker_drop_Calibrator(&handle_); }

  // The pixels aren't kept, and nothing is allocated.
  void add_dark(const uint16_t *pixels, size_t count) {
    check_size(stacker_Calibrator_add_dark(&handle_, {pixels, count}));
  }

  void add_flat(const uint16_t *pixels, size_t count) {
    check_size(stacker_Calibrator_add_flat(&handle_, {pixels, count}));
  }

  void add_dark(const std::vector<uint16_t> &pixels) { add_dark(pixels.data(), pixels.size()); }
  void add_flat(const std::vector<uint16_t> &pixels) { add_flat(pixels.data(), pixels.size()); }

  Calibration calibration(int64_t hot_margin = stacker_default_hot_margin) const {
    return Calibration([&](stacker_CalibrationOrBadCalibration *made) {
      return stacker_try_Calibrator_calibration(nullptr, &handle_, hot_margin, made);
    });
  }

 private:
  static void check_size(stacker_NothingOrWrongSize result) {
    if (result.kind != stacker_NothingOrWrongSize_ok) throw std::invalid_argument(detail::why(result.failed));
  }

  stacker_Calibrator handle_;
};

// Like a standard container, it needs a lock if one thread changes it while another uses it.
// Bad arguments throw std::invalid_argument and change nothing. If the library runs out of memory
// it throws std::runtime_error, and when that happens in push, the stacker is lost. If a result
// can't be copied it throws std::bad_alloc, and the call can be tried again.
class Stacker {
 public:
  // It keeps its own copy of a calibration, whose found pixels join those in `stuck`.
  explicit Stacker(const Settings &settings, const std::vector<Pixel> &stuck = {},
                   const std::optional<Calibration> &calibration = std::nullopt) {
    stacker_Settings plain{};
    plain.width = settings.width;
    plain.height = settings.height;
    plain.max_step = settings.max_step;
    plain.settle_frames = settings.settle_frames;
    plain.frames_per_picture = settings.frames_per_picture;

    stacker_StackerOrBadSettings made;
    stacker_PixelSlice listed{stuck.data(), stuck.size()};
    detail::check(calibration ? stacker_try_Stacker_calibrated(nullptr, &plain, listed,
                                                               calibration->handle_.get(), &made)
                              : stacker_try_Stacker_new(nullptr, &plain, listed, &made));
    if (made.kind != stacker_StackerOrBadSettings_ok) throw std::invalid_argument(why(made.failed));
    handle_ = made.ok;
  }

  Stacker(const Stacker &) = delete;
  Stacker &operator=(const Stacker &) = delete;

  ~Stacker() {
    drop_untaken();
    if (!is_lost_) stacker_drop_Stacker(&handle_);
  }

  // The pixels aren't kept, so the camera may reuse its buffer as soon as this returns.
  Outcome push(const uint16_t *pixels, size_t count) {
    check_not_lost();
    stacker_OutcomeOrWrongSize result;
    stacker_TryStatus status = stacker_try_Stacker_push(nullptr, &handle_, {pixels, count}, &result);
    is_lost_ = status != stacker_RETURNED;
    detail::check(status);
    if (result.kind == stacker_OutcomeOrWrongSize_ok) return result.ok;
    throw std::invalid_argument(detail::why(result.failed));
  }

  Outcome push(const std::vector<uint16_t> &pixels) { return push(pixels.data(), pixels.size()); }

  std::optional<Picture> picture() const {
    check_not_lost();
    stacker_PictureOrNone result;
    detail::check(stacker_try_Stacker_picture(nullptr, &handle_, &result));
    detail::Dropper dropper{&result, stacker_drop_PictureOrNone};
    if (!result.is_some) return std::nullopt;
    return copy_of(result.value);
  }

  std::vector<Picture> take_finished() {
    check_not_lost();
    untaken_.reserve(untaken_.size() + 1);
    untaken_.push_back(stacker_Stacker_take_finished(&handle_));
    std::vector<Picture> pictures;
    for (const stacker_PictureList &list : untaken_) {
      for (size_t i = 0; i < list.size; i++) pictures.push_back(copy_of(list.data[i]));
    }
    drop_untaken();
    return pictures;
  }

  std::vector<RejectedFrame> rejections() const {
    check_not_lost();
    stacker_RejectedFrameList result;
    detail::check(stacker_try_Stacker_rejections(nullptr, &handle_, &result));
    detail::Dropper dropper{&result, stacker_drop_RejectedFrameList};
    return {result.data, result.data + result.size};
  }

 private:
  static Picture copy_of(const stacker_Picture &from) {
    return {from.width,
            from.height,
            {from.mean.data, from.mean.data + from.mean.size},
            {from.counts.data, from.counts.data + from.counts.size},
            {from.drift.data, from.drift.data + from.drift.size}};
  }

  static const char *why(stacker_BadSettings problem) {
    switch (problem) {
      case stacker_BadSettings_frame_size: return "width and height must be from 64 to 65535";
      case stacker_BadSettings_max_step: return "max_step must be from 1 to 65535";
      case stacker_BadSettings_settle_frames: return "settle_frames must be at least 2";
      case stacker_BadSettings_stuck_pixel_outside_frame: return "a stuck pixel is outside the frame";
      case stacker_BadSettings_calibration_size: return "the calibration is for frames of another size";
      case stacker_BadSettings_frames_per_picture:
        return "frames_per_picture must be from 1 to 65535, or 0 for no limit";
    }
    return "unknown problem with the settings";
  }

  void check_not_lost() const {
    if (is_lost_) throw std::runtime_error("an earlier push stopped, so this stacker is lost");
  }

  void drop_untaken() {
    for (stacker_PictureList &list : untaken_) stacker_drop_PictureList(&list);
    untaken_.clear();
  }

  stacker_Stacker handle_;

  // Pictures that the library has handed over. They wait here if copying them throws.
  std::vector<stacker_PictureList> untaken_;
  bool is_lost_ = false;
};

}  // namespace stacker
