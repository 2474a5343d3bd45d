import ./parser
import ./track { Track }

// A picture has a character for each millisecond, which is # where the condition is met.
fn drawn(picture: Str) -> Track {
  var result = Track.constant(score.worst)
  for now, c in picture.bytes {
    result.set_from(now, if c == '#' { score.best } else { score.worst })
  }

  result
}

// Explains the verdict on a requirement about the flags `a` and `b`.
fn why(text: Str, a: Str, b: Str) -> Text { why_from(0, text, a, b) }

fn why_from(start: Size, text: Str, a: Str, b: Str) -> Text {
  compiled = parser.parse(text)
  tracks = compiled.labels.map(label => drawn(if label == "a" { a } else { b }))
  view = View { tracks, start, known: a.size - 1, end: a.size - 1 }
  ruling = formula.decide(compiled.formula, view, [view.start])[0] else return "undecided"
  find(compiled.formula, ruling.is_met(), [view], view.coarse_tracks(score.verdict_only))[0]
    .map(fact => {
      sign = if fact.is_met { "" } else { "not " }
      "{sign}{compiled.labels[fact.condition]} {fact.span.first}-{fact.span.last}"
    })
    .join(", ")
}

test why {
  "a implies b implies c", "#", "."                                         => "not b 0-0"
  "eventually[2, 6] (a)", "#...##..", ""                                    => "a 4-4"
  "eventually[1, 3] (a)", "#...##..", ""                                    => "not a 1-3"
  "always[1, 3] (a)", "######..", ""                                        => "a 1-3"
  "always[1, 7] (a)", "###..#..", ""                                        => "not a 3-3"
  "always[0, 5] (a or b)", "##..#...", ".###.###"                           => "a 0-1, a 4-4, b 2-3, b 5-5"
  "always[0, 4] (eventually[1, 3] (a))", "#..##.##", ""                     => "a 3-4, a 6-6"
  "a until b", "######..", "...###.."                                       => "a 0-2, b 3-3"
  "a until b", "##......", "...###.."                                       => "not a 2-2, not b 0-2"
  "a until[1, 2] b", "######..", "#..###.."                                 => "not b 1-2"
  "a until[3, 5] b", "#.######", "########"                                 => "not a 1-1"
  "always[0, 4] (a until b)", "########", "..####.."                        => "a 0-1, b 2-4"
  "always[0, 3] (a until[1, 4] b)", "########", "..####.."                  => "a 0-3, b 2-4"
  "eventually[0, 3] (a until b)", "##....##", "......##"                    => "not a 2-3, not b 0-3"
  "always[0, end] (a implies eventually[0, 2] (b))", ".#...#..", "...#...." => "a 5-5, not b 5-7"
}

test "a run that's judged from a later moment has no facts before it" {
  expect why_from(4, "a until b", "########", "..#...#.") == "a 4-5, b 6-6"
  expect why_from(2, "always[0, end] (a)", "..######", "") == "a 2-7"
  expect why_from(7, "eventually[0, 1] (a)", "#######.", "") == "undecided"
}

test "a view isn't explained by what only a longer one in its batch has seen" {
  compiled = parser.parse("eventually (a) or b")
  whole = View { tracks: [drawn("....#."), drawn("#.....")], known: 5, end: 5 }
  views: List<View> = [whole.up_to(0), whole.starting_at(1).up_to(4)]
  expect find(compiled.formula, true, views, whole.tracks) == [
    [Fact { condition: 1, is_met: true, span: Span { first: 0, last: 0 } }],
    [Fact { condition: 0, is_met: true, span: Span { first: 4, last: 4 } }],
  ]
}
