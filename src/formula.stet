// A compiled requirement, and how it's scored from the tracks of its conditions.

part proofs/formula

import ./score { Score }
import ./sliding { Window }
import ./track { Instant, Millis, Track }

// The other operators are written in terms of these. A condition is given by its position in the
// requirement's list of conditions.
pub type Formula =
  | truth
  | condition(Size)
  | negation(Formula)
  | either(Formula, Formula)
  | until(hold: Formula, window: Window, goal: Formula)

// Whether a formula could have come from a requirement with this many conditions.
pub spec fn is_well_formed(formula: Formula, count: Int) -> Bool {
  is_grounded(formula) and conditions_needed(formula) <= count
}

pub spec fn are_well_formed(formulas: [Formula], count: Int) -> Bool {
  every formula in formulas { is_well_formed(formula, count) }
}

// Whether `truth` is only ever the hold of an `until`, so that any verdict takes some condition.
pub spec fn is_grounded(formula: Formula) -> Bool {
  match formula {
    :truth => false
    :condition(_) => true
    :negation(inner) => is_grounded(inner)
    :either(left, right) => is_grounded(left) and is_grounded(right)
    :until(hold, _, goal) => (hold is :truth or is_grounded(hold)) and is_grounded(goal)
  }
}

// Whether a formula speaks only of the present moment.
pub spec fn is_timeless(formula: Formula) -> Bool {
  match formula {
    :truth | :condition(_) => true
    :negation(inner) => is_timeless(inner)
    :either(left, right) => is_timeless(left) and is_timeless(right)
    :until(_, _, _) => false
  }
}

pub spec fn are_timeless(formulas: [Formula]) -> Bool {
  every formula in formulas { is_timeless(formula) }
}

pub spec fn conditions_needed(formula: Formula) -> Int {
  claim result >= 0

  match formula {
    :truth => 0
    :condition(index) => index + 1
    :negation(inner) => conditions_needed(inner)
    :either(left, right) | :until(left, _, right) =>
      max(conditions_needed(left), conditions_needed(right))
  }
}

// What's known of a run: a track for each condition, which can be relied on from `start` to
// `known`, including both. The run is judged from `start`. `known` is the `end` of the recording,
// unless we're asking what was certain at some earlier moment.
pub data View { tracks: [Track], start: Millis = 0, known: Millis, end: Millis }
  where start <= known < track.forever

// Returns the run as if it began at a later moment.
pub fn View.starting_at(self, moment: Millis) -> View {
  require @start <= moment <= @known

  View { ..self, start: moment }
}

// Returns what was known at an earlier moment.
pub fn View.up_to(self, moment: Millis) -> View {
  require @start <= moment <= @known

  View { ..self, known: moment }
}

pub fn View.coarse_tracks(self, level: Score) -> List<Track> {
  claim result.size == @tracks.size
  claim every i in 0..@tracks.size {
    every now: Instant {
      result[i].at(now.ms) == score.coarse(Score(@tracks[i].at(now.ms)), level)
    }
  }

  @tracks.map(track => track.coarse(level))
}

// Whether these are the view's tracks, without their margins.
pub spec fn View.has_verdicts(self, verdicts: [Track]) -> Bool {
  View { ..self, tracks: verdicts }.is_coarse(self, score.verdict_only)
}

// What to assume of the time that isn't known. The score of any real future lies between the two.
pub type Outlook = gloomy | hopeful

// Returns the outlook that's least likely to give this verdict. If it does, any future would.
pub fn Outlook.against(is_met: Bool) -> Outlook {
  if is_met { :gloomy } else { :hopeful }
}

pub fn Outlook.opposite(self) -> Outlook {
  match self {
    :gloomy => :hopeful
    :hopeful => :gloomy
  }
}

pub fn Outlook.assumed_score(self) -> Score {
  match self {
    :gloomy => score.worst
    :hopeful => score.best
  }
}

// What a formula means: its score at one moment, worked out a millisecond at a time.
pub spec fn meaning(formula: Formula, view: View, outlook: Outlook, now: Int) -> Int {
  decreases (height(formula), 0)
  claim score.worst <= result <= score.best

  match formula {
    :truth => score.best
    :condition(index) => if view.start <= now <= view.known and index < view.tracks.size {
      view.tracks[index].at(now)
    } else if outlook is :gloomy {
      score.worst
    } else {
      score.best
    }
    :negation(inner) =>
      -1 - meaning(inner, view, if outlook is :gloomy { :hopeful } else { :gloomy }, now)
    :either(left, right) =>
      max(meaning(left, view, outlook, now), meaning(right, view, outlook, now))
    :until(hold, window, goal) =>
      until_meaning(hold, goal, view, outlook, now, now + window.from, window.closes(now, view.end))
  }
}

// Either the goal is reached now, in the window from `first` to `last`, or the hold lasts for now
// and the same is asked a millisecond later.
spec fn until_meaning(
  hold: Formula,
  goal: Formula,
  view: View,
  outlook: Outlook,
  now: Int,
  first: Int,
  last: Int,
) -> Int {
  decreases (max(height(hold), height(goal)), max(last + 1 - now, 0) + 1)
  claim score.worst <= result <= score.best

  if now > last { return score.worst }
  later = min(
    meaning(hold, view, outlook, now),
    until_meaning(hold, goal, view, outlook, now + 1, first, last),
  )
  if now < first { later } else { max(meaning(goal, view, outlook, now), later) }
}

// A question to ask of a formula: does it score at least `level` at this moment? At level 0, that's
// whether it holds. Two formulas that give the same answers have the same verdicts and margins.
pub spec data Question { view: View, outlook: Outlook, now: Int, level: Int }
  where -score.best <= level <= score.best

pub spec fn Question.holds(self, formula: Formula) -> Bool { @holds_at(formula, @now) }

pub spec fn Question.holds_at(self, formula: Formula, moment: Int) -> Bool {
  meaning(formula, @view, @outlook, moment) >= @level
}

// The question whose answer has to be no for a formula's negation to hold.
pub spec fn Question.opposite(self) -> Question {
  Question { ..self, outlook: @outlook.opposite(), level: -@level }
}

pub spec fn Question.opens(self, window: Window) -> Int { @now + window.from }

pub spec fn Question.closes(self, window: Window) -> Int { window.closes(@now, @view.end) }

// Whether the goal holds at some moment from `first` to `last`, and the hold from `start` until
// just before then.
pub spec fn Question.arrives(
  self,
  hold: Formula,
  goal: Formula,
  start: Int,
  first: Int,
  last: Int,
) -> Bool {
  any arrival in first..=last {
    @holds_at(goal, arrival) and every moment in start..arrival { @holds_at(hold, moment) }
  }
}

// `until` means what it says, though it's defined a millisecond at a time.
pub proof fn until_means_arriving(asked: Question, hold: Formula, window: Window, goal: Formula) {
  claim asked.holds(:until(hold, window, goal))
    == asked.arrives(hold, goal, asked.now, asked.opens(window), asked.closes(window))

  until_unrolls(asked, hold, goal, asked.now, asked.opens(window), asked.closes(window))
}

// Whether a formula has this verdict at the start of a run, whatever the unknown time holds.
pub spec fn is_certain(formula: Formula, view: View, is_met: Bool) -> Bool {
  if is_met {
    meaning(formula, view, :gloomy, view.start) >= 0
  } else {
    meaning(formula, view, :hopeful, view.start) < 0
  }
}

// Whether `whole` knows all that `part` does, and perhaps more.
pub spec fn View.is_part_of(self, whole: View) -> Bool {
  @start == whole.start
    and @known <= whole.known
    and @end <= whole.end
    and @tracks.size == whole.tracks.size
    and every i in 0..@tracks.size {
      every now in 0..@known + 1 { @tracks[i].at(now) == whole.tracks[i].at(now) }
    }
}

// How firmly a formula has this verdict at a moment, whatever the unknown time holds. The verdict
// is certain if this isn't negative.
pub spec fn support(formula: Formula, view: View, is_met: Bool, now: Int) -> Int {
  if is_met {
    meaning(formula, view, :gloomy, now)
  } else {
    -1 - meaning(formula, view, :hopeful, now)
  }
}

pub spec fn mentions_end(formula: Formula) -> Bool {
  match formula {
    :truth | :condition(_) => false
    :negation(inner) => mentions_end(inner)
    :either(left, right) => mentions_end(left) or mentions_end(right)
    :until(hold, window, goal) => window.reaches_end or mentions_end(hold) or mentions_end(goal)
  }
}

// Whether this verdict could rest on a goal's not having come by the `end` of the recording, which
// a longer one might change. That's a pass of `always[0, end]`, or a failure of
// `eventually[0, end]`.
pub spec fn rests_on_end(formula: Formula, is_met: Bool) -> Bool {
  claim if result { mentions_end(formula) }

  match formula {
    :truth | :condition(_) => false
    :negation(inner) => rests_on_end(inner, not is_met)
    :either(left, right) => rests_on_end(left, is_met) or rests_on_end(right, is_met)
    :until(hold, window, goal) => (window.reaches_end and not is_met)
      or rests_on_end(hold, is_met)
      or rests_on_end(goal, is_met)
  }
}

// **No guessing.** Whatever happens next, the support for a verdict can only grow. So a verdict
// that's certain is never overturned.
pub proof fn support_only_grows(formula: Formula, part: View, whole: View, is_met: Bool, now: Int) {
  require part.is_part_of(whole), now >= 0
  require part.end == whole.end or not rests_on_end(formula, is_met)
  decreases (height(formula), 0)
  claim support(formula, part, is_met, now) <= support(formula, whole, is_met, now)

  match formula {
    :truth | :condition(_) => {}
    :negation(inner) => support_only_grows(inner, part, whole, not is_met, now)
    :either(left, right) => {
      support_only_grows(left, part, whole, is_met, now)
      support_only_grows(right, part, whole, is_met, now)
    }
    :until(hold, window, goal) => support_grows_in_until(
      hold,
      goal,
      part,
      whole,
      is_met,
      now,
      now + window.from,
      window.closes(now, part.end),
      window.closes(now, whole.end),
    )
  }
}

// Whether this view is the same as `whole` from its own start onward, on a clock that's `shift`
// behind.
pub spec fn View.is_rest_of(self, whole: View, shift: Int) -> Bool {
  whole.start <= @start + shift
    and whole.known == @known + shift
    and whole.end == @end + shift
    and whole.tracks.size == @tracks.size
    and every i in 0..@tracks.size {
      every now in @start..@known + 1 { @tracks[i].at(now) == whole.tracks[i].at(now + shift) }
    }
}

// A formula's score doesn't depend on what came before, or on where the clock started.
pub proof fn looks_only_ahead(
  formula: Formula,
  rest: View,
  whole: View,
  shift: Int,
  outlook: Outlook,
  now: Int,
) {
  require rest.is_rest_of(whole, shift), now >= rest.start
  decreases (height(formula), 0)
  claim meaning(formula, rest, outlook, now) == meaning(formula, whole, outlook, now + shift)

  match formula {
    :truth | :condition(_) => {}
    :negation(inner) => looks_only_ahead(inner, rest, whole, shift, outlook.opposite(), now)
    :either(left, right) => {
      looks_only_ahead(left, rest, whole, shift, outlook, now)
      looks_only_ahead(right, rest, whole, shift, outlook, now)
    }
    :until(hold, window, goal) => until_looks_only_ahead(
      hold,
      goal,
      rest,
      whole,
      shift,
      outlook,
      now,
      now + window.from,
      window.closes(now, rest.end),
    )
  }
}

// The gloomy score is never above the hopeful one, so a run can't be certain both to pass and fail.
pub proof fn outlooks_are_in_order(formula: Formula, view: View, now: Int) {
  decreases (height(formula), 0)
  claim meaning(formula, view, :gloomy, now) <= meaning(formula, view, :hopeful, now)

  match formula {
    :truth | :condition(_) => {}
    :negation(inner) => outlooks_are_in_order(inner, view, now)
    :either(left, right) => {
      outlooks_are_in_order(left, view, now)
      outlooks_are_in_order(right, view, now)
    }
    :until(hold, window, goal) => outlooks_are_in_order_in_until(
      hold,
      goal,
      view,
      now,
      now + window.from,
      window.closes(now, view.end),
    )
  }
}

// Scores a formula at every moment.
pub fn evaluate(formula: Formula, view: View, outlook: Outlook) -> Track {
  proved require conditions_needed(formula) <= view.tracks.size
  claim every now: Instant { result.at(now.ms) == meaning(formula, view, outlook, now.ms) }

  match formula {
    :truth => Track.constant(score.best)
    :condition(index) => view.tracks[index].between(view.start, view.known, outlook.assumed_score())
    :negation(inner) => track.opposite(evaluate(inner, view, outlook.opposite()))
    :either(left, right) =>
      track.higher(evaluate(left, view, outlook), evaluate(right, view, outlook))
    :until(hold, window, goal) => {
      (holds, goals) = (evaluate(hold, view, outlook), evaluate(goal, view, outlook))
      prove every now: Instant {
        sliding.until_at(
          holds,
          goals,
          now.ms,
          now.ms + window.from,
          window.closes(now.ms, view.end),
        ) == meaning(formula, view, outlook, now.ms)
      } by {
        tracks_suffice(
          hold,
          goal,
          view,
          outlook,
          holds,
          goals,
          now.ms,
          now.ms + window.from,
          window.closes(now.ms, view.end),
        )
      }

      sliding.until(holds, window, goals, view.end)
    }
  }
}

// A moment at which a formula's verdict is certain, and its score there. If time that isn't known
// could widen the margin, it's the narrowest that any future could give.
pub data Ruling { now: Millis, score: Score }

pub fn Ruling.is_met(self) -> Bool { score.holds(@score) }

pub spec fn Ruling.outlook(self) -> Outlook { Outlook.against(@is_met()) }

// Whether a formula has this score at this moment.
pub spec fn Ruling.is_of(self, formula: Formula, view: View) -> Bool {
  @score == meaning(formula, view, @outlook(), @now)
}

// Whether this is a formula's ruling at a moment, or none if the verdict depends on what isn't
// known.
pub spec fn is_decided(formula: Formula, view: View, now: Int, decided: Ruling?) -> Bool {
  if decided is some(ruling) { return ruling.now == now and ruling.is_of(formula, view) }
  meaning(formula, view, :gloomy, now) < 0 <= meaning(formula, view, :hopeful, now)
}

// Rules on a formula at each of these moments.
pub fn decide(formula: Formula, view: View, starts: [Millis]) -> List<Ruling?> {
  proved require conditions_needed(formula) <= view.tracks.size
  claim result.size == starts.size
  claim every i in 0..starts.size { is_decided(formula, view, starts[i], result[i]) }

  passes = rulings_for(formula, view, starts, true)
  if passes.all(each => each is not none) { return passes }

  failures = rulings_for(formula, view, starts, false)
  List.filled_by(starts.size, i => passes[i] else failures[i])
}

// Returns a ruling at each moment at which this verdict is certain, and none at the others.
fn rulings_for(formula: Formula, view: View, starts: [Millis], is_met: Bool) -> List<Ruling?> {
  proved require conditions_needed(formula) <= view.tracks.size
  claim result.size == starts.size
  claim every i in 0..starts.size {
    if support(formula, view, is_met, starts[i]) >= 0 {
      result[i] is some(ruling)
        and ruling.now == starts[i]
        and ruling.score == meaning(formula, view, Outlook.against(is_met), starts[i])
    } else {
      result[i] is none
    }
  }

  scores = evaluate(formula, view, Outlook.against(is_met))
  starts.map(now => {
    ruling = Ruling { now, score: scores.score_at(now) }
    if ruling.is_met() == is_met { ruling } else { none }
  })
}

// Whether a verdict is certain once a run is known up to this moment, and not any sooner.
pub spec fn is_first_certain(formula: Formula, view: View, is_met: Bool, moment: Int) -> Bool {
  view.start <= moment <= view.known
    and is_certain(formula, view.up_to(moment), is_met)
    and every earlier in view.start..moment { not is_certain(formula, view.up_to(earlier), is_met) }
}
