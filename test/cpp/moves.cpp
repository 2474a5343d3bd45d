// Tests that moving a requirement or a study copies it.
#include <algorithm>
#include <random>

#include "check.hpp"
#include "drives.hpp"

// `first` is moved to `second` and on to `third`, and each should then give the right answer.
template <class T, class Check>
static void it_works_after_being_moved_from(T first, T third, Check is_right) {
  T second(std::move(first));
  EXPECT(is_right(first.evaluate(short_drive())));
  third = std::move(second);
  EXPECT(is_right(second.evaluate(short_drive())));
  EXPECT(is_right(third.evaluate(short_drive())));
}

static double margin(const Outcome &outcome) { return outcome.decision->margin; }
static double margin(const Scorecard &card) { return margin(card.events.at(0).outcome); }

// Passes values around at random, and checks that each still scores as it would if every move had
// been a copy. `make` compiles a text, and the margin tells the texts apart.
template <class Make>
static void no_value_is_ever_left_empty(Make make) {
  using T = decltype(make(""));
  std::mt19937 random(1);
  std::vector<T> values;
  std::vector<double> margins;
  for (int round = 0; round < 500; round++) {
    values.push_back(make("brake < " + std::to_string(round)));
    margins.push_back(round);

    const std::size_t to = random() % values.size(), from = random() % values.size();
    switch (random() % 5) {
      case 0: values[to] = values[from]; break;
      case 1: values[to] = std::move(values[from]); break;
      case 2: values[to] = T(std::move(values[from])); break;
      case 3: values[to] = [held = std::move(values[from])] { return held; }(); break;
      default: std::move(&values[from], &values[from] + 1, &values[to]);
    }
    margins[to] = margins[from];
    if (values.size() > 6) {
      values.erase(values.begin());
      margins.erase(margins.begin());
    }

    for (std::size_t i = 0; i < values.size(); i++) {
      EXPECT(margin(values[i].evaluate(short_drive())) == margins[i]);
    }
  }
}

int main() {
  it_works_after_being_moved_from(braking_study(500, 2500, 200), Study("a", "a"),
                                  passes_short_drive);
  it_works_after_being_moved_from(Requirement(braking_in_time), Requirement("a"),
                                  fails_short_drive);
  no_value_is_ever_left_empty([](const std::string &text) { return Study("hazard", text); });
  no_value_is_ever_left_empty([](const std::string &text) { return Requirement(text); });
}
