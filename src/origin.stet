// Follows a formula's score down to the condition and the moment that it came from.

part proofs/origin

import ./formula { Formula, Outlook, Ruling, View, meaning }
import ./peaks { Peaks }
import ./score { Score }
import ./sliding { Window }
import ./track { Instant, Millis, Track }

// A condition, at one moment of a run.
pub data Origin { condition: Size, moment: Millis }

// Whether a formula's score at `now` came from here. That takes more than being equal to it: each
// operator on the way up has to have picked it, as the highest or the lowest of its choices.
pub spec fn Origin.gives(self, part: Formula, view: View, outlook: Outlook, now: Int) -> Bool {
  target = meaning(part, view, outlook, now)
  match part {
    :truth => false
    :condition(condition) => condition == @condition and now == @moment and now <= view.known
    :negation(inner) => @gives(inner, view, outlook.opposite(), now)
    :either(left, right) => (meaning(left, view, outlook, now) == target
        and @gives(left, view, outlook, now))
      or (meaning(right, view, outlook, now) == target and @gives(right, view, outlook, now))

    // It's the weakest link of one of the best ways to arrive.
    :until(hold, window, goal) => any arrival in now + window.from..=window.closes(now, view.end) {
      meaning(goal, view, outlook, arrival) >= target
        and (every moment in now..arrival { meaning(hold, view, outlook, moment) >= target })
        and ((meaning(goal, view, outlook, arrival) == target
            and @gives(goal, view, outlook, arrival))
          or any moment in now..arrival {
            meaning(hold, view, outlook, moment) == target and @gives(hold, view, outlook, moment)
          })
    }
  }
}

// Whether a condition has a score that's this far from changing, at a moment that's known.
pub spec fn Origin.is_as_wide_as(self, view: View, target: Int) -> Bool {
  @condition < view.tracks.size
    and @moment <= view.known
    and (view.tracks[@condition].at(@moment) == target
      or view.tracks[@condition].at(@moment) == -1 - target)
}

// Whether the score in a ruling on a formula came from here.
pub spec fn Origin.explains(self, part: Formula, view: View, ruling: Ruling) -> Bool {
  @gives(part, view, ruling.outlook(), ruling.now)
    and @is_as_wide_as(view, ruling.score)
    and ruling.now <= @moment
}

// Returns where the score in each ruling came from. Rulings go down a formula together, so that its
// parts aren't scored again for each. A ruling keeps its place in their list, which has none for
// one that went another way.
pub fn find(root: Formula, view: View, rulings: [Ruling?]) -> List<Origin?> {
  proved require formula.is_well_formed(root, view.tracks.size), view.start == 0
  proved require every i in 0..rulings.size {
    if rulings[i] is some(ruling) { ruling.is_of(root, view) }
  }

  claim result.size == rulings.size
  claim every i in 0..rulings.size {
    if rulings[i] is some(ruling) {
      result[i] is some(found) and found.explains(root, view, ruling)
    }
  }

  // This only saves time. With one score to follow, as for a whole run, all that matters is whether
  // another is above it, below it or the same. A track that's coarse at that level has far fewer
  // steps, which took up to 40% off the time to score an hour of noisy signals.
  if rulings is [some(only)] {
    level = score.toward(only.is_met(), only.score)
    tracks = view.coarse_tracks(level)
    return Search { view, tracks, level }.follow(root, only.is_met(), rulings)
  }

  search = Search { view, tracks: view.tracks, level: none }
  merged(
    search.follow(root, true, with_verdict(rulings, true)),
    search.follow(root, false, with_verdict(rulings, false)),
  )
}

fn with_verdict(rulings: [Ruling?], is_met: Bool) -> List<Ruling?> {
  rulings.map(each => if each is some(ruling) and ruling.is_met() == is_met { each } else { none })
}

fn merged(left: [Origin?], right: [Origin?]) -> List<Origin?> {
  proved require left.size == right.size
  claim is_merged(result, left, right)

  List.filled_by(left.size, i => left[i] else right[i])
}

// The tracks are the view's. If there's a level, they've been made coarse at it.
data Search { view: View, tracks: [Track], level: Score? }

// Follows scores of a part that all have the same verdict.
fn Search.follow(self, part: Formula, is_met: Bool, rulings: [Ruling?]) -> List<Origin?> {
  proved require @is_ready(), @are_on(part, is_met, rulings)
  claim @are_found(part, rulings, result)

  if rulings.all(each => each is none) { return rulings.map(_ => none) }

  match part {
    :truth => panic("no score comes from truth alone")
    :condition(condition) =>
      rulings.map(each => each.map(ruling => Origin { condition, moment: ruling.now }))
    :negation(inner) => @follow(inner, not is_met, opposites(rulings))
    :either(left, right) => {
      fork = @better_sides(left, right, is_met, rulings)
      merged(@follow(left, is_met, fork.left), @follow(right, is_met, fork.right))
    }
    :until(hold, window, goal) => {
      fork = @weakest_links(hold, window, goal, is_met, rulings)
      merged(@follow(hold, is_met, fork.left), @follow(goal, is_met, fork.right))
    }
  }
}

fn opposites(rulings: [Ruling?]) -> List<Ruling?> {
  claim result.size == rulings.size
  claim every i in 0..rulings.size {
    if rulings[i] is some(ruling) {
      result[i] is some(other) and other.now == ruling.now and other.score == -1 - ruling.score
    } else {
      result[i] is none
    }
  }

  rulings.map(each => each.map(ruling => Ruling { ..ruling, score: score.opposite(ruling.score) }))
}

// The side of an operator that a score came from, and the moment at which that side had it.
type Link = left(Millis) | right(Millis)

// The rulings that go on into each side of an operator.
data Fork { left: List<Ruling?>, right: List<Ruling?> }

fn Fork.of(rulings: [Ruling?], links: [Link?]) -> Fork {
  proved require links.size == rulings.size
  claim result.left.size == rulings.size and result.right.size == rulings.size
  claim every i in 0..rulings.size {
    match (rulings[i], links[i]) {
      (some(ruling), some(:left(now))) =>
        result.left[i] == Ruling { ..ruling, now } and result.right[i] is none
      (some(ruling), some(:right(now))) =>
        result.right[i] == Ruling { ..ruling, now } and result.left[i] is none
      else => result.left[i] is none and result.right[i] is none
    }
  }

  Fork {
    left: List.filled_by(rulings.size, i => {
      if rulings[i] is some(ruling) and links[i] is some(:left(now)) {
        Ruling { ..ruling, now }
      } else {
        none
      }
    }),
    right: List.filled_by(rulings.size, i => {
      if rulings[i] is some(ruling) and links[i] is some(:right(now)) {
        Ruling { ..ruling, now }
      } else {
        none
      }
    }),
  }
}

fn Search.better_sides(
  self,
  left: Formula,
  right: Formula,
  is_met: Bool,
  rulings: [Ruling?],
) -> Fork {
  spec part = Formula.either(left, right)

  proved require @is_ready(), @can_score(part), @are_on(part, is_met, rulings)
  claim @is_fork(part, left, right, rulings, result)

  scores = @scores(left, is_met)
  var links = List<Link?>()
  for at, each in rulings {
    invariant @are_links(part, left, right, rulings, links, at)

    links.push(each.map(ruling => {
      if scores.score_at(ruling.now) == ruling.score {
        Link.left(ruling.now)
      } else {
        Link.right(ruling.now)
      }
    }))
  }

  Fork.of(rulings, links)
}

fn Search.weakest_links(
  self,
  hold: Formula,
  window: Window,
  goal: Formula,
  is_met: Bool,
  rulings: [Ruling?],
) -> Fork {
  spec part = Formula.until(hold, window, goal)

  proved require @is_ready(), @can_score(part), @are_on(part, is_met, rulings)
  claim @is_fork(part, hold, goal, rulings, result)

  goals = Peaks.of(@scores(goal, is_met))
  breaks = Peaks.of(track.opposite(@scores(hold, is_met)))
  var links = List<Link?>()
  for at, each in rulings {
    invariant @are_links(part, hold, goal, rulings, links, at)

    links.push(each.map(ruling => @weakest_link(hold, window, goal, breaks, goals, ruling)))
  }

  Fork.of(rulings, links)
}

// The first goal that's as good as an `until`'s score is a best way to arrive. So that score is the
// goal's own, unless the hold was no better on the way there.
fn Search.weakest_link(
  self,
  hold: Formula,
  window: Window,
  goal: Formula,
  breaks: Peaks,
  goals: Peaks,
  ruling: Ruling,
) -> Link {
  spec part = Formula.until(hold, window, goal)
  spec outlook = ruling.outlook()

  proved require @is_on(part, ruling.is_met(), ruling)
  proved require @shows(goals.scores, goal, ruling.score),
    @shows_breaks(breaks.scores, hold, ruling.score)
  claim @is_link(part, hold, goal, ruling, result)

  (target, now) = (ruling.score, ruling.now)
  proof is_best_arrival(hold, window, goal, @view, outlook, now)
  arrival = goals.first_reaching(target, now + window.from)
    else panic("an until is no better than its best goal")
  if hold is not :truth
      and breaks.first_reaching(score.opposite(target), now) is some(weak)
      and weak < arrival {
    return :left(weak)
  }

  proof if arrival > @view.known { formula.takes_knowledge(goal, @view, outlook, arrival) }
  :right(arrival)
}

// Scores a part just finely enough to compare it with the scores that are being followed.
fn Search.scores(self, part: Formula, is_met: Bool) -> Track {
  spec seen = View { ..@view, tracks: @tracks }
  spec outlook = Outlook.against(is_met)

  proved require @is_ready(), formula.conditions_needed(part) <= @view.tracks.size
  claim every target: Score {
    if @can_see(target) and score.holds(target) == is_met { @shows(result, part, target) }
  } by {
    prove every now: Instant {
      (result.at(now.ms) >= target) == (meaning(part, @view, outlook, now.ms) >= target)
        and (result.at(now.ms) <= target) == (meaning(part, @view, outlook, now.ms) <= target)
    } by {
      if @level is some(level) {
        formula.coarse_tracks_suffice(part, seen, @view, level, outlook, now.ms)
      }
    }
  }

  formula.evaluate(part, View { ..@view, tracks: @tracks }, Outlook.against(is_met))
}
