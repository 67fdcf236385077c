// Pixels to list as stuck.
#pragma once

#include <functional>

#include "spots.hpp"
#include "stacker.hpp"

using List = std::vector<stacker::Pixel>;

inline List list_of(const std::function<bool(int, int)> &is_listed) {
  List list;
  for (int at = 0; at < side * side; at++) {
    if (is_listed(at % side, at / side)) list.push_back({at % side, at / side});
  }
  return list;
}

inline List field_stop(double radius, double middle_x = 127.5, double middle_y = 127.5) {
  return list_of([=](int x, int y) { return std::hypot(x - middle_x, y - middle_y) > radius; });
}
