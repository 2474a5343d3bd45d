// Follows a formula's score down to the condition and the moment that it came from.

part proofs/origin

import ./formula { Formula, Outlook, View, meaning }
import ./peaks { Peaks }
import ./score { Score }
import ./sliding { Window }
import ./track { Instant, Millis, Track }

// A condition, at one moment of a run.
pub data Origin { condition: Size, moment: Millis }

// Whether a formula's score at `now` came from here. That takes more than being equal to it: each
// operator on the way up has to have picked it, as the highest or the lowest of its choices.
pub spec fn Origin.gives(self, part: Formula, view: View, outlook: Outlook, now: Int) -> Bool {
  target = meaning(part, view, outlook, now)
  match part {
    :truth => false
    :condition(condition) => condition == @condition and now == @moment and now <= view.known
    :negation(inner) => @gives(inner, view, outlook.opposite(), now)
    :either(left, right) => (meaning(left, view, outlook, now) == target
        and @gives(left, view, outlook, now))
      or (meaning(right, view, outlook, now) == target and @gives(right, view, outlook, now))

    // It's the weakest link of one of the best ways to arrive.
    :until(hold, window, goal) => any arrival in now + window.from..=window.closes(now, view.end) {
      meaning(goal, view, outlook, arrival) >= target
        and (every moment in now..arrival { meaning(hold, view, outlook, moment) >= target })
        and ((meaning(goal, view, outlook, arrival) == target
            and @gives(goal, view, outlook, arrival))
          or any moment in now..arrival {
            meaning(hold, view, outlook, moment) == target and @gives(hold, view, outlook, moment)
          })
    }
  }
}

// Whether a condition has a score that's this far from changing, at a moment that's known.
pub spec fn Origin.is_as_wide_as(self, view: View, target: Int) -> Bool {
  @condition < view.tracks.size
    and @moment <= view.known
    and (view.tracks[@condition].at(@moment) == target
      or view.tracks[@condition].at(@moment) == -1 - target)
}

// Whether the score that a formula is certain of at `now` came from here.
pub spec fn Origin.explains(self, part: Formula, view: View, now: Int, target: Score) -> Bool {
  @gives(part, view, Outlook.against(score.holds(target)), now)
    and @is_as_wide_as(view, target)
    and now <= @moment
}

// Returns where a formula's score at each of these moments came from, if it has one.
pub fn find(root: Formula, view: View, starts: [Millis], scores: [Score?]) -> List<Origin?> {
  proved require formula.is_well_formed(root, view.tracks.size), view.start == 0
  proved require scores.size == starts.size
  proved require every i in 0..starts.size { formula.is_decided(root, view, starts[i], scores[i]) }
  claim result.size == starts.size
  claim every i in 0..starts.size {
    if scores[i] is some(target) {
      result[i] is some(found) and found.explains(root, view, starts[i], target)
    }
  }

  // With one score to follow, all that matters is whether another is above it, below it or the
  // same.
  if scores is [some(target)] {
    level = score.toward(score.holds(target), target)
    tracks = view.coarse_tracks(level)
    return Search { view, tracks, level }.follow(root, score.holds(target), [
      Trail { score: target, now: starts[0] },
    ])
  }

  search = Search { view, tracks: view.tracks, level: none }
  merged(
    search.follow(root, true, trails_of(starts, scores, true)),
    search.follow(root, false, trails_of(starts, scores, false)),
  )
}

// A score that's being followed, and the moment at which a part has it. Trails go down a formula
// together, so that its parts aren't scored again for each. A trail keeps its place in their list,
// which has none for one that went another way.
data Trail { score: Score, now: Millis }

fn trails_of(starts: [Millis], scores: [Score?], is_met: Bool) -> List<Trail?> {
  proved require scores.size == starts.size

  List.filled_by(starts.size, i => {
    if scores[i] is some(target) and score.holds(target) == is_met {
      Trail { score: target, now: starts[i] }
    } else {
      none
    }
  })
}

fn merged(left: [Origin?], right: [Origin?]) -> List<Origin?> {
  proved require left.size == right.size
  claim is_merged(result, left, right)

  List.filled_by(left.size, i => left[i] else right[i])
}

// The tracks are the view's. If there's a level, they've been made coarse at it.
data Search { view: View, tracks: [Track], level: Score? }

// Follows scores of a part that all have the same verdict.
fn Search.follow(self, part: Formula, is_met: Bool, trails: [Trail?]) -> List<Origin?> {
  proved require @is_ready(), @are_on(part, is_met, trails)
  claim @are_found(part, trails, result)

  if trails.all(each => each is none) { return trails.map(_ => none) }

  match part {
    :truth => panic("no score comes from truth alone")
    :condition(condition) =>
      trails.map(each => each.map(trail => Origin { condition, moment: trail.now }))
    :negation(inner) => @follow(inner, not is_met, opposites(trails))
    :either(left, right) => {
      fork = @better_sides(left, right, is_met, trails)
      merged(@follow(left, is_met, fork.left), @follow(right, is_met, fork.right))
    }
    :until(hold, window, goal) => {
      fork = @weakest_links(hold, window, goal, is_met, trails)
      merged(@follow(hold, is_met, fork.left), @follow(goal, is_met, fork.right))
    }
  }
}

fn opposites(trails: [Trail?]) -> List<Trail?> {
  claim result.size == trails.size
  claim every i in 0..trails.size {
    if trails[i] is some(trail) {
      result[i] is some(other) and other.now == trail.now and other.score == -1 - trail.score
    } else {
      result[i] is none
    }
  }

  trails.map(each => each.map(trail => Trail { ..trail, score: score.opposite(trail.score) }))
}

// The side of an operator that a score came from, and the moment at which that side had it.
type Link = left(Millis) | right(Millis)

// The trails that go on into each side of an operator.
data Fork { left: List<Trail?>, right: List<Trail?> }

fn Fork.of(trails: [Trail?], links: [Link?]) -> Fork {
  proved require links.size == trails.size
  claim result.left.size == trails.size and result.right.size == trails.size
  claim every i in 0..trails.size {
    match (trails[i], links[i]) {
      (some(trail), some(:left(now))) =>
        result.left[i] == Trail { ..trail, now } and result.right[i] is none
      (some(trail), some(:right(now))) =>
        result.right[i] == Trail { ..trail, now } and result.left[i] is none
      else => result.left[i] is none and result.right[i] is none
    }
  }

  Fork {
    left: List.filled_by(trails.size, i => {
      if trails[i] is some(trail) and links[i] is some(:left(now)) {
        Trail { ..trail, now }
      } else {
        none
      }
    }),
    right: List.filled_by(trails.size, i => {
      if trails[i] is some(trail) and links[i] is some(:right(now)) {
        Trail { ..trail, now }
      } else {
        none
      }
    }),
  }
}

fn Search.better_sides(
  self,
  left: Formula,
  right: Formula,
  is_met: Bool,
  trails: [Trail?],
) -> Fork {
  spec part = Formula.either(left, right)

  proved require @is_ready(), @can_score(part), @are_on(part, is_met, trails)
  claim @is_fork(part, left, right, trails, result)

  scores = @scores(left, is_met)
  var links = List<Link?>()
  for at, each in trails {
    invariant @are_links(part, left, right, trails, links, at)

    links.push(each.map(trail => {
      if scores.score_at(trail.now) == trail.score {
        Link.left(trail.now)
      } else {
        Link.right(trail.now)
      }
    }))
  }

  Fork.of(trails, links)
}

fn Search.weakest_links(
  self,
  hold: Formula,
  window: Window,
  goal: Formula,
  is_met: Bool,
  trails: [Trail?],
) -> Fork {
  spec part = Formula.until(hold, window, goal)

  proved require @is_ready(), @can_score(part), @are_on(part, is_met, trails)
  claim @is_fork(part, hold, goal, trails, result)

  goals = Peaks.of(@scores(goal, is_met))
  breaks = Peaks.of(track.opposite(@scores(hold, is_met)))
  var links = List<Link?>()
  for at, each in trails {
    invariant @are_links(part, hold, goal, trails, links, at)

    links.push(each.map(trail => @weakest_link(hold, window, goal, breaks, goals, trail)))
  }

  Fork.of(trails, links)
}

// The first goal that's as good as an `until`'s score is a best way to arrive. So that score is the
// goal's own, unless the hold was no better on the way there.
fn Search.weakest_link(
  self,
  hold: Formula,
  window: Window,
  goal: Formula,
  breaks: Peaks,
  goals: Peaks,
  trail: Trail,
) -> Link {
  spec part = Formula.until(hold, window, goal)
  spec outlook = trail.outlook()

  proved require @is_on(part, score.holds(trail.score), trail)
  proved require @shows(goals.scores, goal, trail.score),
    @shows_breaks(breaks.scores, hold, trail.score)
  claim @is_link(part, hold, goal, trail, result)

  (target, now) = (trail.score, trail.now)
  proof is_best_arrival(hold, window, goal, @view, outlook, now)
  arrival = goals.first_reaching(target, now + window.from)
    else panic("an until is no better than its best goal")
  if hold is not :truth
      and breaks.first_reaching(score.opposite(target), now) is some(weak)
      and weak < arrival {
    return :left(weak)
  }

  proof if arrival > @view.known { formula.takes_knowledge(goal, @view, outlook, arrival) }
  :right(arrival)
}

// Scores a part just finely enough to compare it with the scores that are being followed.
fn Search.scores(self, part: Formula, is_met: Bool) -> Track {
  spec seen = View { ..@view, tracks: @tracks }
  spec outlook = Outlook.against(is_met)

  proved require @is_ready(), formula.conditions_needed(part) <= @view.tracks.size
  claim every target: Score {
    if @can_see(target) and score.holds(target) == is_met { @shows(result, part, target) }
  } by {
    prove every now: Instant {
      (result.at(now.ms) >= target) == (meaning(part, @view, outlook, now.ms) >= target)
        and (result.at(now.ms) <= target) == (meaning(part, @view, outlook, now.ms) <= target)
    } by {
      if @level is some(level) {
        formula.coarse_tracks_suffice(part, seen, @view, level, outlook, now.ms)
      }
    }
  }

  formula.evaluate(part, View { ..@view, tracks: @tracks }, Outlook.against(is_met))
}
