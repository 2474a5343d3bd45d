// Works out when verdicts became certain, for many starts at once.
//
// A condition is known from its own moment on. If it scores higher the sooner that is, then "or" is
// certain with its earlier side and "and" with its later, just as they take the higher and the
// lower margin. So one pass over a formula dates it at every moment. Dates are rounded up to a few
// checkpoints, since a track can't hold a score that changes with each millisecond.

part proofs/timeline

import ./formula { Formula, Outlook, View }
import ./moments { Moments, Span }
import ./order { never_falls }
import ./peaks { Peaks }
import ./score { Score }
import ./sliding { Window }
import ./track { Instant, Millis, Track }

// A run's tracks without their margins, where to start reading them, where the recording ends, and
// the moments at which to ask what's certain.
pub data Timeline { verdicts: [Track], start: Millis, end: Millis, checkpoints: [Millis] }

// Returns the date of a verdict that became certain at this checkpoint. Earlier dates are higher.
fn date_at(checkpoint: Millis) -> Score { track.forever + 1 - checkpoint }

// Dates one verdict of a formula at every moment, and takes what's unknown to go against it.
fn Timeline.dates(self, part: Formula, is_met: Bool) -> Track {
  proved require @is_ready(), formula.conditions_needed(part) <= @verdicts.size
  claim every seen: View {
    if @covers(seen) { shows(result, part, is_met, seen) }
  }

  match part {
    :truth => Track.constant(score.best)
    :condition(index) => @dates_of(@verdicts[index], is_met)
    :negation(inner) => track.opposite(@dates(inner, not is_met))
    :either(left, right) => track.higher(@dates(left, is_met), @dates(right, is_met))
    :until(hold, window, goal) => {
      (holds, goals) = (@dates(hold, is_met), @dates(goal, is_met))
      dates = sliding.until(holds, window, goals, @end)
      prove every seen: View {
        if @covers(seen) { shows(dates, part, is_met, seen) }
      } by {
        until_is_shown(hold, window, goal, is_met, seen, holds, goals, dates)
      }

      dates
    }
  }
}

// Dates a condition. The work depends only on the checkpoints and the steps before the last of
// them.
fn Timeline.dates_of(self, verdict: Track, is_met: Bool) -> Track {
  proved require @is_ready()
  claim every now: Instant {
    if now.ms >= @start { @is_date_of(result, verdict, is_met, now.ms) }
  }

  against = score.toward(is_met, score.worst)
  var out = Track.constant(against), now: Millis = @start, at = verdict.step_at(now)
  for next, checkpoint in @checkpoints {
    invariant now == if next == 0 { @start } else { @checkpoints[next - 1] + 1 }
    invariant out.last_start() <= now
    invariant at < verdict.steps.size and verdict.steps[at].start <= now < verdict.next_start(at)
    invariant every earlier: Instant {
      if @start <= earlier.ms < now { @is_date_of(out, verdict, is_met, earlier.ms) }
    }

    date = score.toward(is_met, date_at(checkpoint))
    while now <= checkpoint {
      decreases checkpoint + 1 - now
      invariant @start <= now <= checkpoint + 1 and (next == 0 or @checkpoints[next - 1] < now)
      invariant at < verdict.steps.size and verdict.steps[at].start <= now < verdict.next_start(at)

      proof track.step_lasts(verdict, at)
      out.set_from(now, if score.holds(verdict.steps[at].score) == is_met { date } else { against })
      change = verdict.next_start(at)
      now = min(change, checkpoint + 1)
      if now == change { at += 1 }
    }
  }

  out.set_from(now, against)
  out
}

// When a formula was certain of one verdict, ready to be searched from any moment. `highs` finds
// where a span of certainty starts, and `lows` finds where it stops.
pub type Certainty { highs: Peaks, lows: Peaks }
  claim every now: Instant { @lows.scores.at(now.ms) == -1 - @highs.scores.at(now.ms) }

pub fn Timeline.certainty(self, part: Formula, is_met: Bool) -> Certainty {
  proved require @is_ready()
  proved require formula.is_well_formed(part, @verdicts.size) or (part is :truth and not is_met)
  claim every seen: View {
    if @covers(seen) { result.is_of(part, is_met, seen) }
  } by {
    prove every now: Int {
      if now > seen.known { formula.support(part, seen, is_met, now) < 0 }
    } by {
      if part is not :truth {
        formula.takes_knowledge(part, seen, Outlook.against(is_met), now)
      }
    }
  }

  dates = @dates(part, is_met)
  (highs, lows) = if is_met {
    (dates, track.opposite(dates))
  } else {
    (track.opposite(dates), dates)
  }

  Certainty { highs: Peaks.of(highs), lows: Peaks.of(lows) }
}

// Whether the verdict at a moment is certain, given what's been seen.
pub spec fn Certainty.has(self, seen: View, now: Int) -> Bool {
  seen.start <= now and @highs.scores.at(now) >= date_at(seen.known)
}

// Whether nothing is certain of the time after what's been seen.
pub spec fn Certainty.ends_with(self, seen: View) -> Bool {
  every now: Int { now <= seen.known or not @has(seen, now) }
}

// Whether it has just the moments of a view at which a formula has this verdict, whatever the
// unknown time holds.
pub spec fn Certainty.is_of(self, part: Formula, is_met: Bool, seen: View) -> Bool {
  @ends_with(seen) and every now: Int {
    @has(seen, now) == (seen.start <= now and formula.support(part, seen, is_met, now) >= 0)
  }
}

// Whether any such moment, from `now` on, could still be added to a set.
pub spec fn Certainty.leaves_room(self, seen: View, moments: Moments, now: Int) -> Bool {
  every later in now..=track.forever {
    if @has(seen, later) { moments.last_start() <= later }
  }
}

// Returns the first span from `now` on in which the verdict is certain, given what's been seen.
pub fn Certainty.next_span(self, seen: View, now: Int) -> Span? {
  proved require @ends_with(seen), seen.start <= now
  claim if result is none {
    every later: Int { later < now or not @has(seen, later) }
  }

  claim if result is some(span) {
    now <= span.first
      and span.last <= seen.known
      and every later in now..=span.last { @has(seen, later) == (later >= span.first) }
  }

  first = try @highs.first_reaching(date_at(seen.known), now)
  prove @has(seen, first) and not @has(seen, seen.known + 1)
  after = @lows.first_reaching(score.opposite(date_at(seen.known) - 1), first)
    else panic("nothing is certain after what's known")
  Span { first, last: after - 1 }
}

// Whether this is a run from `start`, up to the first moment at which a verdict there was certain.
pub spec fn is_settled(seen: View, root: Formula, view: View, is_met: Bool, start: Millis) -> Bool {
  start <= seen.known <= view.known
    and identical(seen, View { ..view, start, known: seen.known })
    and formula.is_first_certain(root, View { ..view, start }, is_met, seen.known)
}

// A formula has this verdict from each of these starts. For one or more of the first of them, this
// returns the run from there up to the first moment at which the verdict was certain.
//
// Starts go together if they'd have to look at much the same part of the run. So that part isn't
// scored again for each, and what lies between starts that are soon settled isn't scored at all.
pub fn next_batch(
  root: Formula,
  view: View,
  verdicts: [Track],
  starts: [Millis],
  is_met: Bool,
) -> List<View> {
  proved require formula.conditions_needed(root) <= view.tracks.size, view.has_verdicts(verdicts)
  proved require starts.size > 0
  proved require every start in starts {
    starts[0] <= start and is_certain_by(root, view, is_met, start, view.known)
  }

  claim 0 < result.size <= starts.size
  claim every i in 0..result.size { is_settled(result[i], root, view, is_met, starts[i]) }

  var known = starts[0]
  loop {
    decreases view.known - known
    invariant starts[0] <= known <= view.known

    timeline = Timeline { verdicts, start: starts[0], end: view.end, checkpoints: [known] }
    dates = timeline.dates(root, is_met)
    count = starts.find_where(
      start => start > known or score.toward(is_met, dates.score_at(start)) < date_at(known)
    ) else starts.size

    prove every start in starts {
      (start <= known and score.toward(is_met, dates.score_at(start)) >= date_at(known))
        == is_certain_by(root, view, is_met, start, known)
    } by {
      dates_are_right(timeline, dates, root, view, is_met, start)
    }

    // The next batch never goes back over more than half of this one's time.
    length = known - starts[0]
    if count == starts.size or starts[count] > starts[0] + length / 2 {
      return first_certain(root, view.up_to(known), verdicts, starts[..count], is_met)
    }

    // Up to this far, one round dates a verdict exactly, so smaller steps would save nothing.
    known = min(known + max(length + 1, parts_per_span - 1), view.known)
  }
}

// Cuts the view down for each start, given that the verdict is certain there by `view.known`.
// Knowing more never unsettles a verdict, so each round narrows down when it became certain.
fn first_certain(
  root: Formula,
  view: View,
  verdicts: [Track],
  starts: [Millis],
  is_met: Bool,
) -> List<View> {
  proved require formula.conditions_needed(root) <= view.tracks.size, view.has_verdicts(verdicts)
  proved require starts.size > 0
  proved require every start in starts {
    starts[0] <= start and is_certain_by(root, view, is_met, start, view.known)
  }

  claim result.size == starts.size
  claim every i in 0..result.size { is_settled(result[i], root, view, is_met, starts[i]) }

  var spans = starts.map(start => Span { first: start, last: view.known })
  spec var longest: Int = view.known
  while spans.any(span => span.first < span.last) {
    decreases longest
    invariant spans.size == starts.size
    invariant every i in 0..starts.size {
      is_within(root, view, is_met, starts[i], spans[i])
        and spans[i].last - spans[i].first <= longest
    }

    checkpoints = dividing(spans)
    timeline = Timeline { verdicts, start: starts[0], end: view.end, checkpoints }
    dates = timeline.dates(root, is_met)
    spec before = spans
    for at, start in starts {
      invariant spans.size == starts.size
      invariant every i in at..starts.size { spans[i] == before[i] }
      invariant every i in 0..at {
        is_within(root, view, is_met, starts[i], spans[i])
          and spans[i].last - spans[i].first < longest
      }

      date = score.toward(is_met, dates.score_at(start))
      proof dates_are_right(timeline, dates, root, view, is_met, start)
      prove every each in checkpoints { each < spans[at].last or date >= date_at(each) } by {
        if each >= spans[at].last { stays_certain(root, view, is_met, start, each) }
      }

      span = narrowed(spans[at], checkpoints, date)
      proof if span.first > start { stays_certain(root, view, is_met, start, span.first - 1) }
      spans[at] = span
    }

    spec longest -= 1
  }

  List.filled_by(starts.size, i => View { ..view, start: starts[i], known: spans[i].last })
}

// Returns the part of a span, from one checkpoint to the next, that a date is in.
fn narrowed(span: Span, checkpoints: [Millis], date: Score) -> Span {
  proved require every each in checkpoints { each < span.last or date >= date_at(each) }
  proved require never_falls(checkpoints)

  claim span.first <= result.first and result.last <= span.last
  claim result.first == span.first
    or (checkpoints.has(Millis(result.first - 1)) and date < date_at(result.first - 1))
  claim result.last == span.last or (checkpoints.has(result.last) and date >= date_at(result.last))
  claim every each in checkpoints { each < result.first or result.last <= each }

  at = checkpoints.partition_point(each => each < span.first or date < date_at(each))
  Span {
    first: if at > 0 { max(span.first, checkpoints[at - 1] + 1) } else { span.first },
    last: if at < checkpoints.size { min(span.last, checkpoints[at]) } else { span.last },
  }
}

// More parts would take fewer rounds, but make each round longer.
const parts_per_span = 16

// Returns checkpoints, in order, that cut each span into short parts.
fn dividing(spans: [Span]) -> List<Millis> {
  claim every span in spans { is_divided(span, result) }
  claim every each in result {
    any span in spans { span.first <= each < span.last }
  }

  claim never_falls(result)

  var checkpoints = List<Millis>()
  for span in spans {
    length = (span.last - span.first) / parts_per_span + 1
    var end = span.first + length - 1
    while end < span.last {
      decreases span.last - end
      invariant span.first <= end
        and (end == span.first + length - 1 or is_divided(span, checkpoints))

      checkpoints.push(end)
      end += length
    }
  }

  checkpoints.sort()
  checkpoints
}
