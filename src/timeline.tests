import ./operators
import ./sketches { falling_track }
import ./sliding { Window }

// Returns the moments that each batch is certain at. The one condition is met until 6 ms.
fn batches(root: Formula, starts: [Millis], is_met: Bool) -> List<List<Int>> {
  view = View { tracks: [falling_track()], known: 1000, end: 1000 }
  verdicts = view.coarse_tracks(score.verdict_only)
  var found = List<List<Int>>(), done = 0
  while done < starts.size {
    batch = next_batch(root, view, verdicts, starts[done..], is_met)
    found.push(batch.map(each => Int(each.known)))
    done += batch.size
  }

  found
}

fn within_100() -> Formula {
  operators.eventually(Window { from: 0, to: 100 }, :condition(0))
}

test "a verdict is dated from where the run is judged" {
  start = each(6, 7, 900)
  expect batches(within_100(), [start], false) == [[start + 100]]
  expect batches(within_100(), [5], true) == [[5]]
}

test "starts go together only if they look at much the same part of the run" {
  expect batches(within_100(), [6, 7, 50, 500, 899, 900], false)
    == [[106, 107, 150], [600], [999, 1000]]
}

test "a verdict counts at a moment only once it's certain there" {
  view = View { tracks: [falling_track()], known: 1000, end: 1000 }
  verdicts = view.coarse_tracks(score.verdict_only)
  missed = Timeline { verdicts, start: 0, end: 1000, checkpoints: [105, 110, 500] }.certainty(
    within_100(),
    false,
  )
  expect missed.next_span(view.up_to(105), 0) is none
  expect missed.next_span(view.up_to(110), 0) == Span { first: 6, last: 10 }
  expect missed.next_span(view.up_to(500), 8) == Span { first: 8, last: 400 }
  expect missed.next_span(view.up_to(500), 401) is none
}
