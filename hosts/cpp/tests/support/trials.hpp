// Runs a test on many drawn samples, and reports what fails.
#pragma once

#include <cstdio>
#include <cstdlib>
#include <future>
#include <string>
#include <vector>

#include "draws.hpp"

constexpr int samples = 20;

inline bool has_failed = false;

inline void expect(bool is_true, const std::string &what) {
  if (is_true) return;
  std::printf("failed: %s\n", what.c_str());
  has_failed = true;
}

// Stops the program at once, for a test that can't go on after a failure.
#define REQUIRE(condition) require(condition, #condition, __FILE__, __LINE__)

inline void require(bool is_true, const char *text, const char *file, int line) {
  if (is_true) return;
  std::printf("%s:%d: failed: %s\n", file, line, text);
  std::exit(1);
}

// Runs a trial for each sample, and returns the sum of what they give.
template <typename Trial>
int sum_over_samples(Trial trial) {
  std::vector<std::future<int>> results;
  for (int seed = 0; seed < samples; seed++) {
    results.push_back(std::async(std::launch::async, [=]() -> int {
      Random random(seed);
      return trial(random);
    }));
  }
  int sum = 0;
  for (auto &result : results) sum += result.get();
  return sum;
}

// `trial` returns nothing if all went well, and otherwise what it saw.
template <typename Trial>
void expect_of_each_sample(const std::string &what, Trial trial) {
  int failed = sum_over_samples([&](Random &random) {
    std::string seen = trial(random);
    if (!seen.empty()) std::printf("  %s\n", seen.c_str());
    return !seen.empty();
  });

  expect(failed == 0, what + ", but not in " + std::to_string(failed) + " samples");
}
