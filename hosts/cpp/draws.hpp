// Draws numbers for the tests. A test's bounds have been tried on the samples that its draws give,
// so changing how many numbers a helper takes, or their order, changes the tests that use it.
#pragma once

#include <cmath>
#include <random>

using Random = std::mt19937;

// Draws a number from 0 to just under 1.
inline double fraction(Random &random) { return random() / 4294967296.0; }

inline double between(double least, double most, Random &random) {
  return std::uniform_real_distribution<double>(least, most)(random);
}

// Takes one number from the generator, where `between` takes two. The limits in faint.cpp were
// measured on the samples that this gives.
inline double coarsely_between(double least, double most, Random &random) {
  return least + (most - least) * fraction(random);
}

// Draws a number that's as likely to be in one doubling as in another.
inline double log_between(double least, double most, Random &random) {
  return least * std::pow(most / least, fraction(random));
}
