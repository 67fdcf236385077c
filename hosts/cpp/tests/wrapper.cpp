// Tests the built library through its C++ wrapper, on frames of a real camera's size.
#include <chrono>
#include <cstdio>
#include <thread>

#include "demo/camera.hpp"
#include "support/outcomes.hpp"

template <typename Call>
bool is_refused(Call call) { return !refusal_of(call).empty(); }

void bad_arguments_throw() {
  REQUIRE(is_refused([] { stacker::Stacker({10, 100}); }));
  REQUIRE(is_refused([] { stacker::Stacker({100, 100, 0}); }));
  REQUIRE(is_refused([] { stacker::Stacker({100, 100, 4, 1}); }));
  REQUIRE(is_refused([] { stacker::Stacker({100, 100}, {{100, 0}}); }));

  stacker::Stacker stacker({100, 100});
  REQUIRE(is_refused([&] { stacker.push(nullptr, 0); }));
  REQUIRE(!stacker.picture() && stacker.take_finished().empty() && stacker.rejections().empty());
  REQUIRE(letter_of(stacker.push(Frame(10000))) == 't');
}

void rejected_frames_change_nothing() {
  const int width = 320, height = 240;
  Sample sample(width, height, 20, 1), other(width, height, 20, 2), dark(width, height, 0, 3);
  Camera camera(width, height, 1);
  stacker::Stacker stacker({width, height});
  auto push = [&](const std::vector<float> &light) { return stacker.push(camera.expose(light)); };
  REQUIRE(letter_of(push(sample.light(0, 0))) == 's');
  REQUIRE(text_of(push(sample.light(2, -1))) == "a2,-1");
  stacker::Picture before = *stacker.picture();

  stacker::Outcome jolt = push(sample.light(-30, 17));
  REQUIRE(letter_of(jolt) == 'j');
  REQUIRE(text_of(jolt.rejected.jolted) == "-30,17");
  REQUIRE(letter_of(push(sample.light(2, -1, 8))) == 'b');
  REQUIRE(letter_of(push(dark.light(0, 0))) == 't');
  REQUIRE(letter_of(push(other.light(0, 0))) == 'd');

  stacker::Picture after = *stacker.picture();
  REQUIRE(after.mean == before.mean && after.counts == before.counts && after.drift.size() == 2);
  std::vector<stacker::RejectedFrame> rejections = stacker.rejections();
  REQUIRE(rejections.size() == 4 && rejections[1].frame == 3);
  REQUIRE(letter_of(rejections[1].reason) == 'b');

  std::string reasons;
  for (stacker::RejectedFrame rejected : rejections) {
    reasons += stacker::describe(rejected.reason) + std::string(";");
  }
  REQUIRE(reasons == "jolted;blurred;too little detail;different view;");

  push(other.light(0, 0));
  REQUIRE(letter_of(push(other.light(0, 0))) == 's');
  std::vector<stacker::Picture> finished = stacker.take_finished();
  REQUIRE(finished.size() == 1 && finished[0].mean == before.mean);
}

// How many more times `new` works before it fails once. If it's negative, it always works.
thread_local int allocations_left = -1;

// These aren't inlined, or g++ would take them for a mismatched pair.
[[gnu::noinline]] void *operator new(size_t size) {
  bool fails = allocations_left >= 0 && allocations_left-- == 0;
  if (void *block = fails ? nullptr : std::malloc(size + 1)) return block;
  throw std::bad_alloc();
}

[[gnu::noinline]] void operator delete(void *block) noexcept { std::free(block); }
[[gnu::noinline]] void operator delete(void *block, size_t) noexcept { std::free(block); }

// Returns whether a call throws for lack of memory, if only `allowed` allocations work.
template <typename Call>
bool runs_out(int allowed, Call call) try {
  allocations_left = allowed;
  call();
  allocations_left = -1;
  return false;
} catch (const std::bad_alloc &) {
  return true;
}

// Each allocation of each call that copies a result fails in turn, and the session then goes on.
void running_out_of_memory_loses_no_picture() {
  const int side = 128;
  bool ran_out = true;
  for (int allowed = 0; ran_out; allowed++) {
    Camera camera(side, side, 1);
    stacker::Stacker stacker({side, side});
    std::vector<stacker::Picture> shown, taken;
    auto show = [&](unsigned view) {
      for (int i = 0; i < 3; i++) stacker.push(camera.expose(Sample(side, side, 50, view).light(0, 0)));
      shown.push_back(*stacker.picture());
    };

    for (unsigned view = 1; view <= 3; view++) show(view);
    ran_out = runs_out(allowed, [&] {
      stacker.picture();
      stacker.rejections();
      taken = stacker.take_finished();
    });

    show(4);
    for (const stacker::Picture &picture : stacker.take_finished()) taken.push_back(picture);
    taken.push_back(*stacker.picture());
    REQUIRE(taken.size() == 4 && stacker.rejections().size() == 6);
    for (size_t i = 0; i < taken.size(); i++) REQUIRE(taken[i].mean == shown[i].mean);
  }
}

// Stacks a drifting sample, checks every pixel against plain sums, and returns the milliseconds
// that each frame took.
double stack_exactly(int width, int height, int frames, unsigned seed) {
  Sample sample(width, height, 6, seed);
  Camera camera(width, height, seed);
  stacker::Stacker stacker({width, height}, camera.stuck());
  std::vector<double> sums(size_t(width) * height);
  std::vector<uint32_t> counts(sums.size());
  std::chrono::duration<double, std::milli> spent{};

  for (int frame = 0; frame < frames; frame++) {
    int right = -frame, down = frame / 2;
    Frame pixels = camera.expose(sample.light(right, down));
    auto start = std::chrono::steady_clock::now();
    stacker::Outcome outcome = stacker.push(pixels);
    spent += std::chrono::steady_clock::now() - start;
    REQUIRE(text_of(outcome) == (frame == 0 ? "s" : added_at(right, down)));

    for (int y = down; y < height; y++) {
      for (int x = 0; x < width + right; x++) {
        uint16_t pixel = pixels[size_t(y) * width + x];
        if (pixel == 65535) continue;  // Only a stuck pixel is this bright.
        size_t at = size_t(y - down) * width + x - right;
        sums[at] += pixel;
        counts[at]++;
      }
    }
  }

  stacker::Picture picture = *stacker.picture();
  REQUIRE(picture.width == width && picture.height == height && picture.counts == counts);
  for (size_t at = 0; at < sums.size(); at++) {
    float mean = picture.mean[at];
    REQUIRE(counts[at] == 0 ? std::isnan(mean) : mean == float(sums[at] / counts[at]));
  }
  return spent.count() / frames;
}

void each_camera_can_have_a_thread() {
  std::vector<std::thread> threads;
  for (unsigned seed = 1; seed <= 3; seed++) threads.emplace_back(stack_exactly, 301, 257, 20, seed);
  for (std::thread &thread : threads) thread.join();
}

void a_refused_calibration_says_why() {
  using stacker::Calibration;
  auto says = [](const char *words, auto call) { return refusal_of(call).find(words) != std::string::npos; };
  REQUIRE(says("width", [] { stacker::Calibrator(63, 64); }));

  stacker::Calibrator calibrator(64, 65);
  Frame dark(64 * 65, 100), dim(64 * 65, 199), flat(64 * 65, 1100);
  flat[70] = 349;
  for (int i = 0; i < 9; i++) calibrator.add_dark(dark);
  REQUIRE(says("4160 pixels, not 4159", [&] { calibrator.add_dark(dark.data(), 4159); }));
  REQUIRE(says("4160 pixels, not 0", [&] { calibrator.add_flat({}); }));
  REQUIRE(says("10 dark", [&] { calibrator.calibration(); }));
  calibrator.add_dark(dark);
  REQUIRE(says("margin", [&] { calibrator.calibration(-1); }));
  for (int i = 0; i < 9; i++) calibrator.add_flat(flat);
  REQUIRE(says("10 flat", [&] { calibrator.calibration(); }));
  calibrator.add_flat(flat);

  Calibration made = calibrator.calibration();
  std::vector<double> levels = made.dark_levels(), shares = made.sensitivities();
  std::vector<stacker::Pixel> found = made.found();
  REQUIRE(made.width() == 64 && made.height() == 65 && levels == std::vector<double>(64 * 65, 100));
  REQUIRE(shares[69] == 1 && shares[70] == 0.249 && found.size() == 1 && found[0].x == 6 && found[0].y == 1);
  REQUIRE(says("another size", [&] { stacker::Stacker({65, 64}, {}, made); }));
  REQUIRE(says("each pixel", [&] { Calibration(64, 65, {}, shares, found); }));
  REQUIRE(says("outside", [&] { Calibration(64, 65, levels, shares, {{64, 0}}); }));
  REQUIRE(says("sensitivity isn't", [&] { Calibration(64, 65, levels, shares, {}); }));
  levels[9] = NAN;
  REQUIRE(says("dark level isn't", [&] { Calibration(64, 65, levels, shares, found); }));

  for (int i = 0; i < 200; i++) calibrator.add_flat(dim);
  for (int i = 0; i < 200; i++) calibrator.add_dark(dim);
  REQUIRE(says("under 100", [&] { calibrator.calibration(); }));
}

// Each thread makes its own stacker, and one of them outlives the calibration that it was made from.
void one_calibration_serves_several_threads() {
  const int width = 301, height = 257;
  Sample sample(width, height, 6, 1);
  Camera camera(width, height, 1);
  stacker::Calibrator calibrator(width, height);
  std::vector<Frame> frames;
  for (int i = 0; i < 10; i++) {
    calibrator.add_dark(camera.expose(std::vector<float>(width * height, 0)));
    calibrator.add_flat(camera.expose(std::vector<float>(width * height, 5000)));
    frames.push_back(camera.expose(sample.light(i, 0)));
  }

  const stacker::Calibration shared = calibrator.calibration();
  std::vector<stacker::Picture> pictures(4);
  std::vector<std::thread> threads;
  for (size_t i = 0; i < pictures.size(); i++) {
    threads.emplace_back([&, i] {
      stacker::Stacker stacker({width, height}, {},
                               i > 0 ? shared
                                     : stacker::Calibration(width, height, shared.dark_levels(),
                                                            shared.sensitivities(), shared.found()));
      for (const Frame &frame : frames) stacker.push(frame);
      pictures[i] = *stacker.picture();
    });
  }

  for (std::thread &thread : threads) thread.join();
  for (const stacker::Picture &picture : pictures) {
    REQUIRE(picture.drift.size() == 10 && picture.drift[9].shift.x == 9);
    REQUIRE(are_identical(picture, pictures[0]));
  }
}

// In a large frame, even a tiny excess over the noise is statistically significant.
void a_large_blank_frame_has_no_detail() {
  const int side = 2048;
  Camera camera(side, side, 1);
  stacker::Stacker stacker({side, side}, camera.stuck());
  stacker::Outcome outcome = stacker.push(camera.expose(std::vector<float>(side * side)));
  REQUIRE(letter_of(outcome) == 't');
}

int main() {
  bad_arguments_throw();
  rejected_frames_change_nothing();
  running_out_of_memory_loses_no_picture();
  each_camera_can_have_a_thread();
  a_refused_calibration_says_why();
  one_calibration_serves_several_threads();
  a_large_blank_frame_has_no_detail();
  std::printf("512 x 512: %.1f ms a frame\n", stack_exactly(512, 512, 30, 1));
  std::printf("2048 x 2048: %.1f ms a frame\n", stack_exactly(2048, 2048, 6, 1));
  std::printf("65535 x 64: %.1f ms a frame\n", stack_exactly(65535, 64, 3, 1));
}
