// Tests the built library with a set number of frames per picture, each time on 20 drawn samples.
#include <cstring>

#include "support/outcomes.hpp"

using Pictures = std::vector<stacker::Picture>;

stacker::Settings with_limit(int64_t frames_per_picture) {
  stacker::Settings settings{side, side};
  settings.frames_per_picture = frames_per_picture;
  return settings;
}

// In frame i the sample has moved by (i, 0).
std::vector<Frame> moving_sample(int count, Random &random) {
  Spots spots = clear_sample(random);
  std::vector<Frame> frames;
  for (int i = 0; i < count; i++) frames.push_back(ordinary.expose(light_of(spots, 2, {{1, 1.0 * i, 0}}), random));
  return frames;
}

// Writes each picture in brackets, and each of its frames as its number and its shift.
std::string frames_of(const Pictures &pictures) {
  std::string text;
  for (const stacker::Picture &picture : pictures) {
    text += "[";
    for (stacker::DriftPoint point : picture.drift) {
      text += std::to_string(point.frame) + "@" + text_of(point.shift) + " ";
    }
    text.back() = ']';
  }
  return text;
}

std::string current_of(const stacker::Stacker &stacker) {
  auto picture = stacker.picture();
  return picture ? frames_of(Pictures{*picture}) : "none";
}

// Returns the outcomes, with a bar after each frame that leaves no current picture.
std::string push_all(stacker::Stacker &stacker, const std::vector<Frame> &frames) {
  std::string text;
  for (const Frame &frame : frames) {
    text += (text.empty() ? "" : " ") + text_of(stacker.push(frame));
    if (!stacker.picture()) text += "|";
  }
  return text;
}

stacker::Picture picture_from(stacker::Stacker &&fresh, const std::vector<Frame> &frames, int first, int last) {
  for (int i = first; i <= last; i++) fresh.push(frames[i]);
  return fresh.picture().value();
}

bool every_fourth_frame_finishes_a_picture(Random &random) {
  std::vector<Frame> frames = moving_sample(10, random);
  stacker::Stacker stacker(with_limit(4));
  if (push_all(stacker, frames) != "s a1 a2 a3| s a1 a2 a3| s a1") return false;

  Pictures finished = stacker.take_finished();
  std::vector<uint32_t> counts;
  for (int at = 0; at < side * side; at++) counts.push_back(std::min(4, side - at % side));
  return frames_of(finished) == "[0@0 1@1 2@2 3@3][4@0 5@1 6@2 7@3]" && current_of(stacker) == "[8@0 9@1]" &&
         finished[0].counts == counts && finished[1].counts == counts && stacker.take_finished().empty() &&
         are_identical(finished[1], picture_from(stacker::Stacker({side, side}), frames, 4, 7));
}

bool only_accepted_frames_count(Random &random) {
  std::vector<Frame> frames = moving_sample(8, random);
  frames[2] = ordinary.expose(light_of({}, 2, still), random);
  stacker::Stacker stacker(with_limit(4));
  for (int i = 0; i < 8; i++) {
    stacker.push(frames[i]);
    if (i == 2 && refusal_of([&] { stacker.push(Frame(side)); }).empty()) return false;
  }

  std::vector<stacker::RejectedFrame> rejections = stacker.rejections();
  return frames_of(stacker.take_finished()) == "[0@0 1@1 3@3 4@4]" && current_of(stacker) == "[5@0 6@1 7@2]" &&
         rejections.size() == 1 && rejections[0].frame == 2 &&
         letter_of(rejections[0].reason) == 't';
}

bool a_new_view_begins_the_count_again(Random &random) {
  std::vector<Frame> first = moving_sample(3, random), frames = moving_sample(10, random);
  std::copy(first.begin(), first.end(), frames.begin());
  stacker::Stacker stacker(with_limit(5));
  return push_all(stacker, frames) == "s a1 a2 d d s a1 a2 a3 a4|" &&
         frames_of(stacker.take_finished()) == "[0@0 1@1 2@2][5@0 6@1 7@2 8@3 9@4]";
}

bool one_frame_can_be_a_picture(Random &random) {
  stacker::Stacker stacker(with_limit(1));
  for (const Frame &frame : moving_sample(3, random)) {
    if (push_all(stacker, {frame}) != "s|") return false;
    Pictures finished = stacker.take_finished();
    if (finished.size() != 1 || finished[0].mean != std::vector<float>(frame.begin(), frame.end()) ||
        finished[0].counts != std::vector<uint32_t>(side * side, 1)) {
      return false;
    }
  }
  return true;
}

bool every_picture_has_the_list_and_the_calibration(Random &random) {
  stacker::Calibration known(side, side, std::vector<double>(side * side, 100),
                             std::vector<double>(side * side, 0.5), {{20, 10}});
  std::vector<Frame> frames = moving_sample(8, random);
  stacker::Stacker stacker(with_limit(4), {{30, 10}}, known);
  push_all(stacker, frames);
  Pictures finished = stacker.take_finished();
  auto fresh = [&] { return stacker::Stacker({side, side}, {{30, 10}}, known); };
  return finished.size() == 2 && are_identical(finished[0], picture_from(fresh(), frames, 0, 3)) &&
         are_identical(finished[1], picture_from(fresh(), frames, 4, 7));
}

bool no_limit_or_the_greatest_leaves_one_stack(Random &random) {
  std::vector<Frame> frames = moving_sample(10, random);
  stacker::Picture whole = picture_from(stacker::Stacker({side, side}), frames, 0, 9);
  for (stacker::Settings settings : {with_limit(0), with_limit(65535), stacker::Settings{side, side}}) {
    stacker::Stacker stacker(settings);
    if (push_all(stacker, frames) != "s a1 a2 a3 a4 a5 a6 a7 a8 a9" || !stacker.take_finished().empty() ||
        !are_identical(*stacker.picture(), whole)) {
      return false;
    }
  }
  return true;
}

bool a_jolt_cant_begin_a_picture(Random &random) {
  Spots spots = clear_sample(random);
  std::vector<Frame> frames;
  for (const std::vector<Stay> &stays : {still, still, {{1, 7, 0}}, {{0.6, 0, 0}, {0.4, 20, -12}}, still, still}) {
    frames.push_back(ordinary.expose(light_of(spots, 2, stays), random));
  }

  stacker::Stacker stacker(with_limit(2));
  return push_all(stacker, frames) == "s a0| j| b| s a0|" &&
         frames_of(stacker.take_finished()) == "[0@0 1@0][4@0 5@0]";
}

bool a_marker_hides_no_change_of_view_in_a_short_stack(Random &random) {
  Spots views[] = {clear_sample(random), clear_sample(random)};
  for (Spots &spots : views) spots.push_back({100, 140, 10000});
  std::vector<Frame> frames;
  for (int i = 0; i < 12; i++) frames.push_back(ordinary.expose(light_of(views[i / 6], 2, still), random));

  stacker::Stacker stacker(with_limit(4));
  return push_all(stacker, frames) == "s a0 a0 a0| s a0 d d s a0 a0 a0|";
}

// The frames are as small as can be, and so bright that their sums need all of 32 bits.
void the_greatest_limit_is_reached() {
  Random random(1);
  Frame whole = moving_sample(1, random)[0], frame;
  for (int at = 0; at < 64 * 64; at++) frame.push_back(whole[at / 64 * side + at % 64] + 65000);

  stacker::Stacker stacker({64, 64, 4, 3, 65535});
  for (int i = 0; i <= 65535; i++) stacker.push(frame);
  Pictures finished = stacker.take_finished();
  expect(finished.size() == 1 && finished[0].counts == std::vector<uint32_t>(64 * 64, 65535) &&
             finished[0].mean == std::vector<float>(frame.begin(), frame.end()) &&
             current_of(stacker) == "[65535@0]",
         "65,535 frames finish a picture, and the next starts another");
}

#define EXPECT_OF_EACH_SAMPLE(trial) expect(sum_over_samples(trial) == samples, #trial)

int main(int argc, char **argv) {
  if (argc == 2 && std::strcmp(argv[1], "greatest") == 0) {
    the_greatest_limit_is_reached();
    return has_failed;
  }

  EXPECT_OF_EACH_SAMPLE(every_fourth_frame_finishes_a_picture);
  EXPECT_OF_EACH_SAMPLE(only_accepted_frames_count);
  EXPECT_OF_EACH_SAMPLE(a_new_view_begins_the_count_again);
  EXPECT_OF_EACH_SAMPLE(one_frame_can_be_a_picture);
  EXPECT_OF_EACH_SAMPLE(every_picture_has_the_list_and_the_calibration);
  EXPECT_OF_EACH_SAMPLE(no_limit_or_the_greatest_leaves_one_stack);
  EXPECT_OF_EACH_SAMPLE(a_jolt_cant_begin_a_picture);
  EXPECT_OF_EACH_SAMPLE(a_marker_hides_no_change_of_view_in_a_short_stack);

  for (int limit : {-1, 65536}) {
    expect(refusal_of([&] { stacker::Stacker{with_limit(limit)}; }) ==
               "frames_per_picture must be from 1 to 65535, or 0 for no limit",
           "a limit of " + std::to_string(limit) + " is refused");
  }
  return has_failed;
}
