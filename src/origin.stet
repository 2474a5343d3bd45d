// Where a formula's score came from.

import ./formula { Formula, Outlook, View, meaning }
import ./track { Millis }

// A condition, at one moment of a run.
pub data Origin { condition: Size, moment: Millis }

// Whether a formula's score at `now` came from here. That takes more than being equal to it: each
// operator on the way up has to have picked it, as the highest or the lowest of its choices.
pub spec fn Origin.gives(self, part: Formula, view: View, outlook: Outlook, now: Int) -> Bool {
  whole = meaning(part, view, outlook, now)
  match part {
    :truth => false
    :condition(condition) => condition == @condition and now == @moment and now <= view.known
    :negation(inner) => @gives(inner, view, outlook.opposite(), now)
    :either(left, right) => (meaning(left, view, outlook, now) == whole
        and @gives(left, view, outlook, now))
      or (meaning(right, view, outlook, now) == whole and @gives(right, view, outlook, now))

    // It's the weakest link of one of the best ways to arrive.
    :until(hold, window, goal) => any arrival in now + window.from..=window.closes(now, view.end) {
      meaning(goal, view, outlook, arrival) >= whole
        and (every moment in now..arrival { meaning(hold, view, outlook, moment) >= whole })
        and ((meaning(goal, view, outlook, arrival) == whole
            and @gives(goal, view, outlook, arrival))
          or any moment in now..arrival {
            meaning(hold, view, outlook, moment) == whole and @gives(hold, view, outlook, moment)
          })
    }
  }
}
