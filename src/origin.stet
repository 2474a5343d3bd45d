// Follows a formula's score down to the condition and the moment that it came from.

part proofs/origin

import ./formula { Formula, Outlook, View, meaning }
import ./peaks { Peaks }
import ./score { Score }
import ./sliding { Window }
import ./track { Instant, Millis, Track }

// A condition, at one moment of a run.
pub data Origin { condition: Size, moment: Millis }

// Whether a formula's score at `now` came from here. That takes more than being equal to it: each
// operator on the way up has to have picked it, as the highest or the lowest of its choices.
pub spec fn Origin.gives(self, part: Formula, view: View, outlook: Outlook, now: Int) -> Bool {
  whole = meaning(part, view, outlook, now)
  match part {
    :truth => false
    :condition(condition) => condition == @condition and now == @moment and now <= view.known
    :negation(inner) => @gives(inner, view, outlook.opposite(), now)
    :either(left, right) => (meaning(left, view, outlook, now) == whole
        and @gives(left, view, outlook, now))
      or (meaning(right, view, outlook, now) == whole and @gives(right, view, outlook, now))

    // It's the weakest link of one of the best ways to arrive.
    :until(hold, window, goal) => any arrival in now + window.from..=window.closes(now, view.end) {
      meaning(goal, view, outlook, arrival) >= whole
        and (every moment in now..arrival { meaning(hold, view, outlook, moment) >= whole })
        and ((meaning(goal, view, outlook, arrival) == whole
            and @gives(goal, view, outlook, arrival))
          or any moment in now..arrival {
            meaning(hold, view, outlook, moment) == whole and @gives(hold, view, outlook, moment)
          })
    }
  }
}

// Whether a condition has a score that's this far from changing, at a moment that's known.
pub spec fn Origin.is_as_wide_as(self, view: View, whole: Int) -> Bool {
  @condition < view.tracks.size
    and @moment <= view.known
    and (view.tracks[@condition].at(@moment) == whole
      or view.tracks[@condition].at(@moment) == -1 - whole)
}

// Returns where a formula's score at the start of a run came from.
pub fn find(root: Formula, view: View, whole: Score) -> Origin {
  spec outlook = Outlook.against(score.holds(whole))

  proved require formula.is_well_formed(root, view.tracks.size)
  proved require whole == meaning(root, view, outlook, 0)
  claim result.gives(root, view, outlook, 0) and result.is_as_wide_as(view, whole)

  // All that matters is whether a score is above this one, below it or the same.
  level = score.toward(score.holds(whole), whole)
  tracks = view.coarse_tracks(level)
  Search { view, tracks, level }.follow(root, whole, 0)
}

// The tracks are the view's, but coarse.
data Search { view: View, tracks: [Track], level: Score }

spec fn Search.is_for(self, part: Formula, whole: Score) -> Bool {
  View { ..@view, tracks: @tracks }.is_coarse(@view, @level)
    and formula.is_well_formed(part, @view.tracks.size)
    and @level == score.toward(score.holds(whole), whole)
}

// Follows the score that a part has at `now`.
fn Search.follow(self, part: Formula, whole: Score, now: Millis) -> Origin {
  spec outlook = Outlook.against(score.holds(whole))

  proved require @is_for(part, whole), whole == meaning(part, @view, outlook, now)
  claim result.gives(part, @view, outlook, now) and result.is_as_wide_as(@view, whole)

  match part {
    :truth => panic("no score comes from truth alone")
    :condition(condition) => Origin { condition, moment: now }
    :negation(inner) => @follow(inner, score.opposite(whole), now)
    :either(left, right) => if @scores(left, whole).score_at(now) == whole {
      @follow(left, whole, now)
    } else {
      @follow(right, whole, now)
    }
    :until(hold, window, goal) => match @weakest_link(hold, window, goal, whole, now) {
      :hold(moment) => @follow(hold, whole, moment)
      :goal(moment) => @follow(goal, whole, moment)
    }
  }
}

type Link = hold(Millis) | goal(Millis)

// The first goal that's as good as an `until`'s score is a best way to arrive. So that score is the
// goal's own, unless the hold was no better on the way there.
fn Search.weakest_link(
  self,
  hold: Formula,
  window: Window,
  goal: Formula,
  whole: Score,
  now: Millis,
) -> Link {
  spec outlook = Outlook.against(score.holds(whole))

  proved require @is_for(:until(hold, window, goal), whole)
  proved require whole == meaning(:until(hold, window, goal), @view, outlook, now)
  claim result is not :hold(_) or hold is not :truth
  claim any arrival in now + window.from..=window.closes(now, @view.end) {
    meaning(goal, @view, outlook, arrival) >= whole
      and (every moment in now..arrival { meaning(hold, @view, outlook, moment) >= whole })
      and match result {
        :hold(moment) => now <= moment < arrival and meaning(hold, @view, outlook, moment) == whole
        :goal(moment) => moment == arrival and meaning(goal, @view, outlook, moment) == whole
      }
  }

  proof is_best_arrival(hold, window, goal, @view, outlook, now)
  arrival = Peaks.of(@scores(goal, whole)).first_reaching(whole, now + window.from)
    else panic("an until is no better than its best goal")
  if hold is not :truth
      and Peaks.of(track.opposite(@scores(hold, whole))).first_reaching(score.opposite(whole), now)
        is some(weak)
      and weak < arrival {
    proof if weak > @view.known { formula.takes_knowledge(hold, @view, outlook, weak) }
    return :hold(weak)
  }

  proof if arrival > @view.known { formula.takes_knowledge(goal, @view, outlook, arrival) }
  :goal(arrival)
}

// Scores a part just finely enough to compare it with the score that's being followed.
fn Search.scores(self, part: Formula, whole: Score) -> Track {
  spec outlook = Outlook.against(score.holds(whole))

  proved require @is_for(part, whole)
  claim every now: Instant {
    (result.at(now.ms) >= whole) == (meaning(part, @view, outlook, now.ms) >= whole)
      and (result.at(now.ms) <= whole) == (meaning(part, @view, outlook, now.ms) <= whole)
  } by {
    formula.coarse_tracks_suffice(
      part,
      View { ..@view, tracks: @tracks },
      @view,
      @level,
      outlook,
      now.ms,
    )
  }

  formula.evaluate(part, View { ..@view, tracks: @tracks }, Outlook.against(score.holds(whole)))
}
