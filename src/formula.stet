// A compiled requirement, and how it's scored from the tracks of its conditions.

import ./score { Score }
import ./sliding { Window }
import ./track { Millis, Track }

// The other operators are written in terms of these. A condition is given by its position in the
// requirement's list of conditions.
pub type Formula =
  | truth
  | condition(Size)
  | negation(Formula)
  | either(Formula, Formula)
  | until(hold: Formula, window: Window, goal: Formula)

pub fn negation(take formula: Formula) -> Formula {
  match take formula {
    :negation(inner) => inner
    other => :negation(other)
  }
}

pub fn eventually(window: Window, take goal: Formula) -> Formula { :until(:truth, window, goal) }

pub fn always(window: Window, take body: Formula) -> Formula {
  :negation(eventually(window, negation(body)))
}

// What's known of a run: a track for each condition, which can be relied on up to and including
// the moment `known`. That's the `end` of the recording, unless we're asking what was certain at
// some earlier moment.
pub data View { tracks: [Track], known: Millis, end: Millis } where known < track.forever

// What to assume of the time that isn't known. The score of any real future lies between the two.
pub type Outlook = gloomy | hopeful

// Returns the outlook that's least likely to give this verdict. If it does, any future would.
pub fn Outlook.against(is_met: Bool) -> Outlook {
  if is_met { :gloomy } else { :hopeful }
}

pub fn Outlook.opposite(self) -> Outlook {
  match self {
    :gloomy => :hopeful
    :hopeful => :gloomy
  }
}

pub fn Outlook.assumed_score(self) -> Score {
  match self {
    :gloomy => score.worst
    :hopeful => score.best
  }
}

// Scores a formula at every moment.
pub fn evaluate(formula: Formula, view: View, outlook: Outlook) -> Track {
  match formula {
    :truth => Track.constant(score.best)
    :condition(index) => view.tracks[index].replaced_from(view.known + 1, outlook.assumed_score())
    :negation(inner) => track.opposite(evaluate(inner, view, outlook.opposite()))
    :either(left, right) =>
      track.higher(evaluate(left, view, outlook), evaluate(right, view, outlook))
    :until(hold, window, goal) =>
      sliding.until(evaluate(hold, view, outlook), window, evaluate(goal, view, outlook), view.end)
  }
}

// Scores a formula at the start of a run, or returns none if the verdict depends on what isn't
// known. If only the margin does, it's the smallest that any future could give.
pub fn decide(formula: Formula, view: View) -> Score? {
  lowest = evaluate(formula, view, :gloomy).first_score()
  if score.holds(lowest) { return lowest }

  highest = evaluate(formula, view, :hopeful).first_score()
  if score.holds(highest) { none } else { highest }
}

// Returns the first moment at which a verdict was certain, given that it is at `view.known`.
// Knowing more never unsettles a verdict, so this is a binary search.
pub fn first_certain(formula: Formula, view: View, is_met: Bool) -> Millis {
  var low: Millis = 0, high = view.known
  while low < high {
    middle = (low + high) / 2
    earlier = evaluate(formula, View { ..view, known: middle }, Outlook.against(is_met))
    if score.holds(earlier.first_score()) == is_met { high = middle } else { low = middle + 1 }
  }

  low
}
