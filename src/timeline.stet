// Works out when verdicts became certain, for many starts at once.
//
// A condition is known from its own moment on. If it scores higher the sooner that is, then "or" is
// certain with its earlier side and "and" with its later, just as they take the higher and the
// lower margin. So one pass over a formula dates it at every moment. Dates are rounded up to a few
// checkpoints, since a track can't hold a score that changes with each millisecond.

import ./formula { Formula, Outlook, Question, View }
import ./moments { Moments, Span }
import ./peaks { Peaks }
import ./score { Score }
import ./sliding
import ./track { Instant, Millis, Track }

// A run's tracks without their margins, where to start reading them, where the recording ends, and
// the moments at which to ask what's certain.
pub data Timeline { verdicts: [Track], start: Millis, end: Millis, checkpoints: [Millis] }

// A date is at least this far in favor of a verdict if that was certain by the checkpoint.
fn level(checkpoint: Millis) -> Score { track.forever + 1 - checkpoint }

// Dates one verdict of a formula at every moment, and takes what's unknown to go against it.
fn Timeline.dates(self, part: Formula, is_met: Bool) -> Track {
  match part {
    :truth => Track.constant(score.best)
    :condition(index) => @dates_of(@verdicts[index], is_met)
    :negation(inner) => track.opposite(@dates(inner, not is_met))
    :either(left, right) => track.higher(@dates(left, is_met), @dates(right, is_met))
    :until(hold, window, goal) =>
      sliding.until(@dates(hold, is_met), window, @dates(goal, is_met), @end)
  }
}

// Dates a condition. The work depends only on the checkpoints and the steps before the last of
// them.
fn Timeline.dates_of(self, verdict: Track, is_met: Bool) -> Track {
  against = score.toward(is_met, score.worst)
  var out = Track.constant(against), now: Millis = @start, at = verdict.step_at(now)
  for checkpoint in @checkpoints {
    date = score.toward(is_met, level(checkpoint))
    while now <= checkpoint {
      out.set_from(now, if score.holds(verdict.steps[at].score) == is_met { date } else { against })
      change = verdict.next_start(at)
      now = min(change, checkpoint + 1)
      if now == change { at += 1 }
    }
  }

  out.set_from(now, against)
  out
}

// When a formula was certain of one verdict, ready to be searched from any moment.
pub type Certainty { highs: Peaks, lows: Peaks }

pub fn Timeline.certainty(self, part: Formula, is_met: Bool) -> Certainty {
  dates = @dates(part, is_met)
  (highs, lows) = if is_met {
    (dates, track.opposite(dates))
  } else {
    (track.opposite(dates), dates)
  }

  Certainty { highs: Peaks.of(highs), lows: Peaks.of(lows) }
}

// Whether the verdict at a moment is certain, given what's been seen.
pub spec fn Certainty.has(self, seen: View, now: Int) -> Bool {
  seen.start <= now <= seen.known and @highs.scores.at(now) >= level(seen.known)
}

// Whether any such moment, from `now` on, could still be added to a set.
pub spec fn Certainty.leaves_room(self, seen: View, moments: Moments, now: Int) -> Bool {
  every later in now..=track.forever {
    if @has(seen, later) { moments.last_start() <= later }
  }
}

// Returns the first span from `now` on in which the verdict is certain, given what's been seen.
pub fn Certainty.next_span(self, seen: View, now: Int) -> Span? {
  first = try @highs.first_reaching(level(seen.known), now)
  after = @lows.first_reaching(score.opposite(level(seen.known) - 1), first)
    else panic("nothing is certain after what's known")
  Span { first, last: after - 1 }
}

// A formula has this verdict from each of these starts. For one or more of the first of them, this
// returns the run from there up to the first moment at which the verdict was certain.
//
// Starts go together if they'd have to look at much the same part of the run. So that part isn't
// scored again for each, and what lies between starts that are soon settled isn't scored at all.
pub fn next_batch(
  root: Formula,
  view: View,
  verdicts: [Track],
  starts: [Millis],
  is_met: Bool,
) -> List<View> {
  rest = view.starting_at(starts[0])
  var known = rest.start
  loop {
    timeline = Timeline { verdicts, start: rest.start, end: view.end, checkpoints: [known] }
    dates = timeline.dates(root, is_met)
    count = starts.find_where(start => score.toward(is_met, dates.score_at(start)) < level(known))
      else starts.size

    // The next batch never goes back over more than half of this one's time.
    length = known - rest.start
    if count == starts.size or starts[count] > rest.start + length / 2 {
      return first_certain(root, rest.up_to(known), verdicts, starts[..count], is_met)
    }

    // Up to this far, one round dates a verdict exactly, so smaller steps would save nothing.
    known = min(known + max(length + 1, parts_per_span - 1), view.known)
  }
}

// Cuts the view down for each start, given that the verdict is certain there by `view.known`.
// Knowing more never unsettles a verdict, so each round narrows down when it became certain.
fn first_certain(
  root: Formula,
  view: View,
  verdicts: [Track],
  starts: [Millis],
  is_met: Bool,
) -> List<View> {
  var spans = starts.map(start => Span { first: start, last: view.known })
  while spans.any(span => span.first < span.last) {
    checkpoints = dividing(spans)
    dates = Timeline { verdicts, start: view.start, end: view.end, checkpoints }.dates(root, is_met)
    for i, start in starts {
      (span, date) = (spans[i], score.toward(is_met, dates.score_at(start)))
      at = checkpoints.partition_point(each => each < span.first or date < level(each))
      spans[i] = Span {
        first: if at > 0 { max(span.first, checkpoints[at - 1] + 1) } else { span.first },
        last: if at < checkpoints.size { min(span.last, checkpoints[at]) } else { span.last },
      }
    }
  }

  List.filled_by(starts.size, i => View { ..view, start: starts[i], known: spans[i].last })
}

// More parts would take fewer rounds, but make each round longer.
const parts_per_span = 16

// Returns checkpoints, in order, that cut each span into short parts.
fn dividing(spans: [Span]) -> List<Millis> {
  var checkpoints = List<Millis>()
  for span in spans {
    length = (span.last - span.first) / parts_per_span + 1
    var end = span.first + length - 1
    while end < span.last {
      checkpoints.push(end)
      end += length
    }
  }

  checkpoints.sort()
  checkpoints
}
