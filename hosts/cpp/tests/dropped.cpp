// Tests that a dropped frame is told from a dark one, on a camera whose marks a calibration corrects.
#include "support/marks.hpp"

// Each of these writes in a dropped frame, whose number is `frame`.
void write_counter(Frame &pixels, int frame, Random &) { pixels[0] = frame + 1; }

void write_header(Frame &pixels, int, Random &random) {
  for (int at = 0; at < 16; at++) pixels[at] = random() % 256;
}

void write_strays(Frame &pixels, int, Random &random) {
  for (int i = 0; i < 16; i++) {
    int at = random() % (side * side);
    pixels[at] = random() % 256;
  }
}

// Frames 6 to 9 read `level`, but for what `write` puts in them.
void dropped_frames_leave_one_picture(int level, const std::string &name, void (*write)(Frame &, int, Random &)) {
  int passed = sum_over_samples([&](Random &random) {
    Marked camera;
    stacker::Stacker stacker({side, side}, {}, camera.dust(random).calibrate(16, 5000, random));
    Light light = light_of(clear_sample(random), 2, still);
    int blank = 0;
    for (int frame = 0; frame < 14; frame++) {
      if (frame < 6 || frame > 9) {
        stacker.push(camera.expose(light, random));
        continue;
      }

      Frame pixels(side * side, level);
      write(pixels, frame, random);
      blank += letter_of(stacker.push(pixels)) == 't';
    }
    return blank == 4 && stacker.take_finished().empty() && stacker.picture()->drift.size() == 10;
  });

  expect(passed == samples, "frames of " + std::to_string(level) + " with " + name +
                                " have too little detail, and not just in " + std::to_string(passed) + " sessions");
}

// About 97% of the pixels read 0.
void sparse_photons_arent_a_dropped_frame() {
  int accepted = sum_over_samples([](Random &random) {
    Marked camera{Sensor{1}};
    stacker::Stacker stacker({side, side}, {}, camera.dust(random).calibrate(16, 5000, random));
    Spots spots = scatter(40, 3, random);
    for (int frame = 0; frame < 20; frame++) stacker.push(camera.expose(creeping(spots, 0.01, frame), random));
    return frames_followed(stacker);
  });

  expect(accepted >= 0.97 * samples * 20, "sparse photons are stacked, and not just " + std::to_string(accepted));
}

int main() {
  for (int level : {0, 65535}) {
    dropped_frames_leave_one_picture(level, "a counter", write_counter);
    dropped_frames_leave_one_picture(level, "a header", write_header);
    dropped_frames_leave_one_picture(level, "strays", write_strays);
  }

  sparse_photons_arent_a_dropped_frame();
  return has_failed;
}
