// Runs a test on many drawn samples, and reports what fails.
#pragma once

#include <cstdio>
#include <future>
#include <string>
#include <vector>

#include "draws.hpp"

constexpr int samples = 20;

inline bool has_failed = false;

inline void expect(bool is_true, const std::string &what) {
  if (is_true) return;
  std::printf("failed: %s\n", what.c_str());
  has_failed = true;
}

// Runs a trial for each sample, and returns the sum of what they give.
template <typename Trial>
int sum_over_samples(Trial trial) {
  std::vector<std::future<int>> results;
  for (int seed = 0; seed < samples; seed++) {
    results.push_back(std::async(std::launch::async, [=]() -> int {
      Random random(seed);
      return trial(random);
    }));
  }
  int sum = 0;
  for (auto &result : results) sum += result.get();
  return sum;
}
