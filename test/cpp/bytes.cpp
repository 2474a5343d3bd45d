// Whatever bytes a text holds, it's compiled or refused as bad text. Whatever bytes are in the name
// of a signal that isn't named, the run is scored. Any other exception ends this program.
#include <random>

#include "check.hpp"
#include "drives.hpp"

static bool mentions(const std::exception &error, const char *words) {
  return std::string(error.what()).find(words) != std::string::npos;
}

static void text_that_isnt_utf8_is_bad_text() {
  auto error = thrown_by<ParseError>([] { Requirement("speed <= 30 # 20 \xb0" "C"); });
  EXPECT(error.line == 1 && error.column == 18 && mentions(error, "UTF-8"));
  Requirement("speed <= 30 # 20 °C");

  const Response response("brake > 0.5\n# 5\xb0", 2500);
  auto refusal = thrown_by<BadStudy>([&] { Study("hazard", braking_in_time, 500, response); });
  EXPECT(refusal.part == BadStudy::Part::response && refusal.line == 2 && refusal.column == 4);
  EXPECT(mentions(refusal, "bad response") && mentions(refusal, "UTF-8"));
  refusal = thrown_by<BadStudy>([&] { Study("hazard", braking_in_time, -1, response); });
  EXPECT(refusal.part == BadStudy::Part::quiet_time);
}

static void a_byte_order_mark_is_named() {
  for (const char *text : {"\xef\xbb\xbfspeed <= 30", "\xff\xfes", "\xfe\xffs"}) {
    auto error = thrown_by<ParseError>([&] { Requirement{text}; });
    EXPECT(error.line == 1 && error.column == 1 && mentions(error, "byte-order mark"));
  }
}

static void a_signal_whose_name_isnt_utf8_is_ignored() {
  Recording run = short_drive();
  run.signals.push_back({"steer_\xb0", run.signals[0].values});
  EXPECT(passes_short_drive(braking_study(500, 2500, 200).evaluate(run)));
  EXPECT(fails_short_drive(Requirement(braking_in_time).evaluate(run)));
}

template <std::size_t count>
static std::string pick(std::mt19937 &random, const char *const (&choices)[count]) {
  return choices[random() % count];
}

// These are UTF-8, and have no line break. The last is a byte-order mark.
static const char *const words[] = {"a", "speed", " ", "<=", "1", "(", ")", "#", "#", "not ", "\t",
                                    "always[0,", "°", "€", "🚗", "\xef\xbb\xbf"};

// A lone carriage return has a space after it, so that it can't join a line feed.
static const char *const line_ends[] = {"\n", "\r\n", "\r ",    "\v",
                                        "\f", "\xc2\x85", "\u2028", "\u2029"};

// Stray bytes, characters that are cut short or written too long, a surrogate, and one too large.
static const char *const mistakes[] = {
    "\xb0",     "\xff",         "\xc3 ",        "\xe2\x82 ",       "\xf0\x9f\x9a ",
    "\xc0\xaf", "\xe0\x80\xaf", "\xed\xa0\x80", "\xf4\x90\x80\x80"};

// A text that's UTF-8, and the line and column that come after it.
struct Draft {
  std::string text;
  std::int64_t line = 1, column = 1;
};

static Draft random_draft(std::mt19937 &random) {
  Draft draft;
  for (auto left = random() % 8; left > 0; left--) {
    if (random() % 4 == 0) {
      draft.text += pick(random, line_ends);
      draft.line++;
      draft.column = draft.text.back() == ' ' ? 2 : 1;
    } else {
      const std::string word = pick(random, words);
      draft.text += word;
      for (unsigned char byte : word) draft.column += (byte & 0xc0) != 0x80;
    }
  }
  return draft;
}

// Tries a text as a requirement and in each part of a study, and passes on each refusal. Returns
// how many there were.
template <class Check>
static int refusals(const std::string &text, Check check) {
  int count = 0;
  try {
    Requirement{text};
  } catch (const ParseError &error) {
    check(error.line, error.column, error.what());
    count++;
  }

  using Part = BadStudy::Part;
  for (Part part : {Part::trigger, Part::requirement, Part::response}) {
    auto in = [&](Part place) { return place == part ? text : "a"; };
    try {
      Study(in(Part::trigger), in(Part::requirement), 0, Response(in(Part::response), 0));
    } catch (const BadStudy &error) {
      EXPECT_ABOUT(error.part == part, text);
      check(error.line, error.column, error.what());
      count++;
    }
  }
  return count;
}

static void random_bytes_are_compiled_refused_or_ignored() {
  std::mt19937 random(1);
  const std::vector<std::int64_t> times{0};
  const std::vector<double> set{1}, none;
  const Requirement requirement("flag");
  const Study study("flag", "flag");
  for (int round = 0; round < 20'000; round++) {
    const Draft start = random_draft(random);
    std::string text = start.text + pick(random, mistakes);
    text += random_draft(random).text;
    int count = refusals(text, [&](std::int64_t line, std::int64_t column, std::string reason) {
      EXPECT_ABOUT(line == start.line && column == start.column, text);
      EXPECT_ABOUT(reason.find("UTF-8") != std::string::npos, text);
    });
    EXPECT_ABOUT(count == 4, text);

    std::string damaged = start.text;
    for (char &byte : damaged) {
      if (random() % 8 == 0) byte = char(random());
    }
    refusals(damaged, [&](std::int64_t line, std::int64_t column, std::string reason) {
      EXPECT_ABOUT(line >= 1 && column >= 1 && !reason.empty(), damaged);
    });

    const Recording run{times, {{text, none}, {"flag", set}, {damaged, none}, {text, set}}};
    EXPECT_ABOUT(requirement.evaluate(run).verdict == Verdict::passed, text);
    EXPECT_ABOUT(study.evaluate(run).verdict == RunVerdict::passed, text);
  }
}

int main() {
  text_that_isnt_utf8_is_bad_text();
  a_byte_order_mark_is_named();
  a_signal_whose_name_isnt_utf8_is_ignored();
  random_bytes_are_compiled_refused_or_ignored();
}
