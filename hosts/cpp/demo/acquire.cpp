// Stacks two simulated sessions, and writes one raw frame and each picture to a folder as PGM files.
#include <cinttypes>
#include <cstdio>
#include <fstream>

#include "camera.hpp"
#include "stacker.hpp"

constexpr int width = 384, height = 256;

// Writes an 8-bit preview, whose darkest level is `black`. A pixel that no frame covered is black too.
template <typename T>
void save_preview(const std::string &path, const std::vector<T> &values, double black = Camera::offset) {
  std::ofstream file(path, std::ios::binary);
  file << "P5 " << width << " " << height << " 255\n";
  for (double value : values) {
    file.put(std::isnan(value) ? 0 : int(std::clamp(7 * (value - black), 0.0, 255.0)));
  }
  if (!file.flush()) throw std::runtime_error("can't write " + path);
}

void save(const std::string &folder, const stacker::Picture &picture, const std::string &kind = "stack",
          double black = Camera::offset) {
  std::string name = kind + "-" + std::to_string(picture.drift.front().frame) + ".pgm";
  save_preview(folder + "/" + name, picture.mean, black);
  stacker_Shift drift = picture.drift.back().shift;
  std::printf("%s: %zu frames, which drifted by (%" PRId64 ", %" PRId64 ")\n", name.c_str(),
              picture.drift.size(), drift.x, drift.y);
}

// The sample creeps all the time. Someone bumps the table twice, shuts the shutter once, and then
// moves the stage.
std::vector<float> light_at(int frame) {
  static const Sample first(width, height, 3, 1), second(width, height, 3, 2), dark(width, height, 0, 3);
  double x = 0.25 * frame, y = -0.1 * frame;
  if (frame == 20) return first.light(x + 11, y - 6);
  if (frame == 35) return first.light(x, y, 12);
  if (frame == 50) return dark.light(x, y);
  return (frame < 81 ? first : second).light(x, y);
}

// The sample creeps past a worse camera, and nothing is listed. It's stacked with a calibration and
// without one.
void calibrated_session(const std::string &folder) {
  DustyCamera camera(width, height, 1);
  stacker::Calibrator calibrator(width, height);
  for (int i = 0; i < 32; i++) {
    calibrator.add_dark(camera.dark_frame());
    calibrator.add_flat(camera.flat_frame());
  }

  stacker::Calibration calibration = calibrator.calibration();
  std::printf("calibrated a dusty camera, and found %zu stuck pixels\n", calibration.found().size());

  Sample sample(width, height, 6, 1);
  stacker::Stacker calibrated({width, height}, {}, calibration), plain({width, height});
  for (int frame = 0; frame <= 40; frame++) {
    std::vector<uint16_t> pixels = camera.expose(sample.light(0.25 * frame, -0.1 * frame));
    calibrated.push(pixels);
    plain.push(pixels);
  }

  // Corrected readings have lost the camera's offset.
  if (auto picture = calibrated.picture()) save(folder, *picture, "calibrated", 0);
  std::printf("without the calibration, %zu frames were rejected\n", plain.rejections().size());
}

int main(int argc, char **argv) try {
  if (argc != 2) throw std::invalid_argument("usage: acquire FOLDER");
  std::string folder = argv[1];

  Camera camera(width, height, 1);
  stacker::Stacker stacker({width, height}, camera.stuck());
  for (int frame = 0; frame < 124; frame++) {
    std::vector<uint16_t> pixels = camera.expose(light_at(frame));
    if (frame == 0) save_preview(folder + "/frame-0.pgm", pixels);

    stacker::Outcome outcome = stacker.push(pixels);
    if (outcome.kind == stacker_Outcome_rejected) {
      std::printf("frame %d rejected: %s\n", frame, stacker::describe(outcome.rejected));
    }
    for (const stacker::Picture &picture : stacker.take_finished()) save(folder, picture);
  }

  if (auto picture = stacker.picture()) save(folder, *picture);

  calibrated_session(folder);
} catch (const std::exception &error) {
  std::fprintf(stderr, "%s\n", error.what());
  return 1;
}
