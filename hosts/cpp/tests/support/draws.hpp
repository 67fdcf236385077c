// Draws numbers for the tests. A test's bounds have been tried on the samples that its draws give,
// so changing how many numbers a helper takes, or their order, changes the tests that use it.
#pragma once

#include <cmath>
#include <random>

using Random = std::mt19937;
using Normal = std::normal_distribution<double>;

// Draws a number from 0 to just under 1.
inline double fraction(Random &random) { return random() / 4294967296.0; }

inline double between(double least, double most, Random &random) {
  return std::uniform_real_distribution<double>(least, most)(random);
}

// Takes one number from the generator, where `between` takes two. The limits in faint.cpp were
// measured on the samples that this gives.
inline double coarsely_between(double least, double most, Random &random) {
  return least + (most - least) * fraction(random);
}

// Draws a number that's as likely to be in one doubling as in another.
inline double log_between(double least, double most, Random &random) {
  return least * std::pow(most / least, fraction(random));
}

// Draws from a Poisson distribution. The standard one writes to a global, which threads share.
inline int poisson(double mean, Random &random) {
  if (mean > 500) return poisson(mean / 2, random) + poisson(mean / 2, random);  // exp underflows.
  int count = 0;
  double chance = std::exp(-mean), rest = fraction(random);
  while ((rest -= chance) >= 0) chance *= mean / ++count;
  return count;
}

// A large count would take long to draw one by one, and is as good as Gaussian.
inline int quick_poisson(double mean, Normal &normal, Random &random) {
  return mean > 100 ? std::round(mean + std::sqrt(mean) * normal(random)) : poisson(mean, random);
}
