// What a search keeps true of its rulings, and why an `until`'s score is that of some link in one
// way to arrive.

part of origin

spec fn Search.is_ready(self) -> Bool {
  @view.start == 0
    and if @level is some(level) {
      View { ..@view, tracks: @tracks }.is_coarse(@view, level)
    } else {
      identical(@tracks, @view.tracks)
    }
}

spec fn Search.can_score(self, part: Formula) -> Bool {
  formula.is_well_formed(part, @view.tracks.size)
}

// Whether the tracks are fine enough to tell this score from any other.
spec fn Search.can_see(self, target: Score) -> Bool {
  @level is none or @level == score.toward(score.holds(target), target)
}

// Whether a track is above, below or the same as this score wherever a part is.
spec fn Search.shows(self, scores: Track, part: Formula, target: Score) -> Bool {
  every now: Instant {
    actual = meaning(part, @view, Outlook.against(score.holds(target)), now.ms)
    (scores.at(now.ms) >= target) == (actual >= target)
      and (scores.at(now.ms) <= target) == (actual <= target)
  }
}

// The same, for the opposite of a part's track.
spec fn Search.shows_breaks(self, breaks: Track, part: Formula, target: Score) -> Bool {
  every now: Instant {
    actual = meaning(part, @view, Outlook.against(score.holds(target)), now.ms)
    (breaks.at(now.ms) >= -1 - target) == (actual <= target)
  }
}

// Whether a ruling has the score that a part has, and with this verdict.
spec fn Search.is_on(self, part: Formula, is_met: Bool, ruling: Ruling) -> Bool {
  @can_score(part)
    and @can_see(ruling.score)
    and ruling.is_met() == is_met
    and ruling.is_of(part, @view)
}

spec fn Search.are_on(self, part: Formula, is_met: Bool, rulings: [Ruling?]) -> Bool {
  every i in 0..rulings.size {
    if rulings[i] is some(ruling) { @is_on(part, is_met, ruling) }
  }
}

spec fn Search.are_found(self, part: Formula, rulings: [Ruling?], origins: [Origin?]) -> Bool {
  origins.size == rulings.size and every i in 0..rulings.size {
    if rulings[i] is some(ruling) {
      origins[i] is some(found) and found.explains(part, @view, ruling)
    } else {
      origins[i] is none
    }
  }
}

spec fn is_merged(origins: [Origin?], left: [Origin?], right: [Origin?]) -> Bool {
  origins.size == left.size
    and left.size == right.size
    and every i in 0..left.size { origins[i] == (left[i] else right[i]) }
}

// Whether a part's score is the one that this side of it has at `moment`, so that wherever the
// side's came from, the part's did.
spec fn Search.leads_to(
  self,
  part: Formula,
  ruling: Ruling,
  side: Formula,
  moment: Millis,
) -> Bool {
  @can_score(side)
    and ruling.now <= moment
    and ruling.score == meaning(side, @view, ruling.outlook(), moment)
    and every found: Origin {
      if found.gives(side, @view, ruling.outlook(), moment) {
        found.gives(part, @view, ruling.outlook(), ruling.now)
      }
    }
}

spec fn Search.is_link(
  self,
  part: Formula,
  left: Formula,
  right: Formula,
  ruling: Ruling,
  link: Link,
) -> Bool {
  match link {
    :left(moment) => @leads_to(part, ruling, left, moment)
    :right(moment) => @leads_to(part, ruling, right, moment)
  }
}

// Whether these are links for the first `count` rulings.
spec fn Search.are_links(
  self,
  part: Formula,
  left: Formula,
  right: Formula,
  rulings: [Ruling?],
  links: [Link?],
  count: Int,
) -> Bool {
  links.size == count <= rulings.size and every i in 0..count {
    if rulings[i] is some(ruling) {
      links[i] is some(link) and @is_link(part, left, right, ruling, link)
    }
  }
}

// Whether each ruling goes on into one side of a part.
spec fn Search.is_fork(
  self,
  part: Formula,
  left: Formula,
  right: Formula,
  rulings: [Ruling?],
  fork: Fork,
) -> Bool {
  fork.left.size == rulings.size
    and fork.right.size == rulings.size
    and every i in 0..rulings.size {
      match (rulings[i], fork.left[i], fork.right[i]) {
        (some(ruling), some(next), none) =>
          next.score == ruling.score and @leads_to(part, ruling, left, next.now)
        (some(ruling), none, some(next)) =>
          next.score == ruling.score and @leads_to(part, ruling, right, next.now)
        (none, none, none) => true
        else => false
      }
    }
}

// Some way to arrive is as good as the `until`, and each has a link that's no better.
proof fn is_best_arrival(
  hold: Formula,
  window: Window,
  goal: Formula,
  view: View,
  outlook: Outlook,
  now: Int,
) {
  spec target = meaning(:until(hold, window, goal), view, outlook, now)
  spec (opens, closes) = (now + window.from, window.closes(now, view.end))

  claim any arrival in opens..=closes {
    meaning(goal, view, outlook, arrival) >= target
      and every moment in now..arrival { meaning(hold, view, outlook, moment) >= target }
  }

  claim every arrival in opens..=closes {
    meaning(goal, view, outlook, arrival) <= target
      or any moment in now..arrival { meaning(hold, view, outlook, moment) <= target }
  }

  if target > score.worst {
    formula.until_means_arriving(
      formula.Question { view, outlook, now, level: target },
      hold,
      window,
      goal,
    )
  }

  if target < score.best {
    formula.until_means_arriving(
      formula.Question { view, outlook, now, level: target + 1 },
      hold,
      window,
      goal,
    )
  }
}
