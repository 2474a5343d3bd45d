// Works out when verdicts became certain, for many starts at once.
//
// A condition is known from its own moment on. If it scores higher the sooner that is, then "or" is
// certain with its earlier side and "and" with its later, just as they take the higher and the
// lower margin. So one pass over a formula dates it at every moment. Dates are rounded up to a few
// checkpoints, since a track can't hold a score that changes with each millisecond.

import ./formula { Formula, Outlook, Question, View }
import ./moments { Span }
import ./score { Score }
import ./sliding
import ./track { Instant, Millis, Track }

// A run from `view.start` on, and the moments at which to ask what's certain. The verdicts are the
// view's tracks without their margins.
pub data Timeline { view: View, verdicts: [Track], checkpoints: [Millis] }

// A date is at least this far in favor of a verdict if that was certain by the checkpoint.
fn level(checkpoint: Millis) -> Score { track.forever + 1 - checkpoint }

// The date of what isn't certain either way by the last checkpoint.
const unknown = 0

// Dates a formula at every moment.
fn Timeline.dates(self, part: Formula) -> Track {
  match part {
    :truth => Track.constant(score.best)
    :condition(index) => @dates_of(@verdicts[index])
    :negation(inner) => track.opposite(@dates(inner))
    :either(left, right) => track.higher(@dates(left), @dates(right))
    :until(hold, window, goal) => sliding.until(@dates(hold), window, @dates(goal), @view.end)
  }
}

// Dates a condition. The work depends only on the checkpoints and the steps before the last of
// them.
fn Timeline.dates_of(self, verdict: Track) -> Track {
  var out = Track.constant(unknown), now: Millis = @view.start, at = verdict.step_at(now)
  for checkpoint in @checkpoints {
    while now <= checkpoint {
      out.set_from(now, score.toward(score.holds(verdict.steps[at].score), level(checkpoint)))
      change = verdict.next_start(at)
      now = min(change, checkpoint + 1)
      if now == change { at += 1 }
    }
  }

  out.set_from(now, unknown)
  out
}

fn is_certain_by(dates: Track, start: Millis, is_met: Bool, checkpoint: Millis) -> Bool {
  score.toward(is_met, dates.score_at(start)) >= level(checkpoint)
}

// A formula has this verdict from each of these starts. For one or more of the first of them, this
// returns the run from there up to the first moment at which the verdict was certain.
//
// Starts go together if they'd have to look at much the same part of the run. So that part isn't
// scored again for each, and what lies between starts that are soon settled isn't scored at all.
pub fn next_batch(
  root: Formula,
  view: View,
  verdicts: [Track],
  starts: [Millis],
  is_met: Bool,
) -> List<View> {
  rest = view.starting_at(starts[0])
  var known = rest.start
  loop {
    dates = Timeline { view: rest, verdicts, checkpoints: [known] }.dates(root)
    count =
      starts.find_where(start => not is_certain_by(dates, start, is_met, known)) else starts.size

    // The next batch never goes back over more than half of this one's time.
    length = known - rest.start
    if count == starts.size or starts[count] > rest.start + length / 2 {
      return first_certain(root, rest.up_to(known), verdicts, starts[..count], is_met)
    }

    known = min(known + length + 1, view.known)
  }
}

// Cuts the view down for each start, given that the verdict is certain there by `view.known`.
// Knowing more never unsettles a verdict, so each round narrows down when it became certain.
fn first_certain(
  root: Formula,
  view: View,
  verdicts: [Track],
  starts: [Millis],
  is_met: Bool,
) -> List<View> {
  var spans = starts.map(start => Span { first: start, last: view.known })
  while spans.any(span => span.first < span.last) {
    checkpoints = dividing(spans)
    dates = Timeline { view, verdicts, checkpoints }.dates(root)
    for i, start in starts {
      span = spans[i]
      at = checkpoints.partition_point(each => {
        each < span.first or not is_certain_by(dates, start, is_met, each)
      })

      spans[i] = Span {
        first: if at > 0 { max(span.first, checkpoints[at - 1] + 1) } else { span.first },
        last: if at < checkpoints.size { min(span.last, checkpoints[at]) } else { span.last },
      }
    }
  }

  List.filled_by(starts.size, i => View { ..view, start: starts[i], known: spans[i].last })
}

// More parts would take fewer rounds, but make each round longer.
const parts_per_span = 16

// Returns checkpoints, in order, that cut each span into short parts.
fn dividing(spans: [Span]) -> List<Millis> {
  var checkpoints = List<Millis>()
  for span in spans {
    length = (span.last - span.first) / parts_per_span + 1
    var end = span.first + length - 1
    while end < span.last {
      checkpoints.push(end)
      end += length
    }
  }

  checkpoints.sort()
  checkpoints
}
