// Tests the built library on sessions in which a marker stays put over a clear sample.
#include "session.hpp"

// Frame 65 has drifted over a quarter of the view, and starts a stack.
void a_new_view_is_noticed_just_after_drift_starts_a_stack(int change) {
  std::string expected = "s" + std::string(64, 'a') + "s" + std::string(change - 66, 'a') + "ddsa";
  expect_of_each_sample("a new view in frame " + std::to_string(change) + " is noticed", [&](Random &random) {
    Spots views[] = {wide_sample(random), wide_sample(random)};
    Session session(random);
    for (int frame = 0; frame < change + 4; frame++) session.show(views[frame >= change], {1.0 * frame, 0});
    return session.letters == expected ? "" : session.letters;
  });
}

int main() {
  for (int change : {66, 67, 68, 69}) a_new_view_is_noticed_just_after_drift_starts_a_stack(change);
  return has_failed;
}
