// Why an `until`'s score is that of some link in one way to arrive.

part of origin

// Some way to arrive is as good as the `until`, and each has a link that's no better.
proof fn is_best_arrival(
  hold: Formula,
  window: Window,
  goal: Formula,
  view: View,
  outlook: Outlook,
  now: Int,
) {
  spec whole = meaning(:until(hold, window, goal), view, outlook, now)
  spec (opens, closes) = (now + window.from, window.closes(now, view.end))

  claim any arrival in opens..=closes {
    meaning(goal, view, outlook, arrival) >= whole
      and every moment in now..arrival { meaning(hold, view, outlook, moment) >= whole }
  }

  claim every arrival in opens..=closes {
    meaning(goal, view, outlook, arrival) <= whole
      or any moment in now..arrival { meaning(hold, view, outlook, moment) <= whole }
  }

  if whole > score.worst {
    formula.until_means_arriving(
      formula.Question { view, outlook, now, level: whole },
      hold,
      window,
      goal,
    )
  }

  if whole < score.best {
    formula.until_means_arriving(
      formula.Question { view, outlook, now, level: whole + 1 },
      hold,
      window,
      goal,
    )
  }
}
