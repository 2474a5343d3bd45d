// What a requirement or a study means, worked out a millisecond at a time. It shares no code with
// the library, and keeps the verdict apart from the margin.

import drivescore { Reaction, Recording }
import ./generators { Bounds, Check, Rule, numbers }

pub const no = -1
pub const maybe = 0
pub const yes = 1

// A verdict, with the lowest and the highest margin that the future could give.
pub data Truth { verdict: Int, low: F64, high: F64 }

const infinity = F64.infinity()
const unknown = Truth { verdict: maybe, low: -infinity, high: infinity }
const certain = Truth { verdict: yes, low: infinity, high: infinity }

fn Truth.opposite(self) -> Truth { Truth { verdict: -@verdict, low: -@high, high: -@low } }

fn both(a: Truth, b: Truth) -> Truth {
  Truth { verdict: min(a.verdict, b.verdict), low: min(a.low, b.low), high: min(a.high, b.high) }
}

fn either(a: Truth, b: Truth) -> Truth {
  Truth { verdict: max(a.verdict, b.verdict), low: max(a.low, b.low), high: max(a.high, b.high) }
}

fn value(side: Str, run: Recording, sample: Size) -> F64 {
  if run.signals.first_where(signal => signal.name == side) is some(signal) {
    return signal.values[sample]
  }

  numbers.get(side) else panic("a side is a signal or a number")
}

pub fn check_sample(check: Check, run: Recording, sample: Size) -> Truth {
  left = value(check.left, run, sample)
  if check.symbol == "" {
    return if left != 0.0 { certain } else { certain.opposite() }
  }

  right = value(check.right, run, sample)

  // Equal infinities are no distance apart.
  excess = if left == right { 0.0 } else { left - right }
  (is_met, margin) = match check.symbol {
    "<" => (left < right, -excess)
    "<=" => (left <= right, -excess)
    "==" => (left == right, -excess.abs())
    "!=" => (left != right, excess.abs())
    ">=" => (left >= right, excess)
    ">" => (left > right, excess)
    else => panic("there are six symbols")
  }

  Truth { verdict: if is_met { yes } else { no }, low: margin, high: margin }
}

// Judges a run, given its signals up to and including the time `known_ms`.
pub fn judge(rule: Rule, run: Recording, known_ms: Int) -> Truth {
  truths(rule, run, known_ms - run.times_ms[0] + 1)[0]
}

// Returns the rule's truth at each of the run's first `count` milliseconds.
fn truths(rule: Rule, run: Recording, count: Int) -> List<Truth> {
  match rule {
    :check(check) => List.filled_by(count, now => {
      check_sample(check, run, run.times_ms.count(time => time <= run.times_ms[0] + now) - 1)
    })
    :opposite(inner) => truths(inner, run, count).map(truth => truth.opposite())
    :both(left, right) | :either(left, right) | :implies(left, right) => {
      (a, b) = (truths(left, run, count), truths(right, run, count))
      List.filled_by(count, now => match rule {
        :both(_, _) => both(a[now], b[now])
        :either(_, _) => either(a[now], b[now])
        else => either(a[now].opposite(), b[now])
      })
    }
    :always(bounds, inner) | :eventually(bounds, inner) => {
      inners = truths(inner, run, count)
      List.filled_by(count, now => {
        var truth = at(inners, now + bounds.from)
        for moment in window(bounds, run, now) {
          next = at(inners, moment)
          truth = if rule is :always(_, _) { both(truth, next) } else { either(truth, next) }
        }

        truth
      })
    }
    :until(hold, bounds, goal) => {
      (holds, goals) = (truths(hold, run, count), truths(goal, run, count))
      List.filled_by(count, now => {
        var truth = certain.opposite(), held = certain
        for moment in now..now + bounds.from { held = both(held, at(holds, moment)) }
        for arrival in window(bounds, run, now) {
          truth = either(truth, both(held, at(goals, arrival)))
          held = both(held, at(holds, arrival))
        }

        truth
      })
    }
  }
}

fn at(known: [Truth], moment: Int) -> Truth { known.get(moment) else unknown }

// One moment past the end of the run stands for all the later ones.
fn window(bounds: Bounds, run: Recording, now: Int) -> List<Int> {
  end = run.times_ms[run.times_ms.size - 1] - run.times_ms[0]
  first = now + bounds.from
  last = match bounds.deadline {
    :after(to) => now + to
    :end => max(first, end)
    :never_due => end + 1
  }

  List.filled_by(last - first + 1, offset => first + offset)
}

// Returns whether a trigger or a response holds, at each millisecond of a run.
fn states(cue: Rule, run: Recording) -> List<Bool> {
  count = run.times_ms[run.times_ms.size - 1] - run.times_ms[0] + 1
  truths(cue, run, count).map(truth => truth.verdict == yes)
}

// Returns the trigger's states without its blips, and how many there were.
fn without_blips(trigger: [Bool], shortest_ms: Int) -> (List<Bool>, Int) {
  var kept = List<Bool>(), blips = 0
  for stretch in trigger.chunks_by(is_on => is_on) {
    has_stopped = kept.size + stretch.size < trigger.size
    is_blip = stretch[0] and has_stopped and stretch.size < shortest_ms
    if is_blip { blips += 1 }
    kept.grow_by(stretch.size, stretch[0] and not is_blip)
  }

  (kept, blips)
}

// The times at which events begin if the trigger stops as soon as the recording has ended, and if
// it goes on holding.
pub data Found { sure: List<Int>, possible: List<Int>, blips: Int }

pub fn find_events(trigger: Rule, quiet_ms: Int, shortest_ms: Int, run: Recording) -> Found {
  (stopping, _) = without_blips(states(trigger, run) + [false], shortest_ms)
  (holding, blips) = without_blips(states(trigger, run), shortest_ms)
  Found {
    sure: event_times(stopping, quiet_ms, run),
    possible: event_times(holding, quiet_ms, run),
    blips,
  }
}

// Returns the time at which each event begins.
fn event_times(trigger: [Bool], quiet_ms: Int, run: Recording) -> List<Int> {
  var times = List<Int>(), off_ms = 0
  for now, is_on in trigger {
    if is_on and (times.is_empty() or (off_ms > 0 and off_ms >= quiet_ms)) {
      times.push(run.times_ms[0] + now)
    }

    off_ms = if is_on { 0 } else { off_ms + 1 }
  }

  times
}

pub fn reaction(
  response: Rule,
  limit_ms: Int,
  run: Recording,
  began: Int,
  found: Found,
) -> Reaction {
  if_blip = reaction_among(response, limit_ms, run, began, found.sure)
  if_event = reaction_among(response, limit_ms, run, began, found.possible)
  if if_blip == if_event { if_blip } else { :unknown }
}

fn reaction_among(
  response: Rule,
  limit_ms: Int,
  run: Recording,
  began: Int,
  events: [Int],
) -> Reaction {
  if began == run.times_ms[0] { return :unknown }

  is_responding = states(response, run)
  for delay in 0..=limit_ms {
    if delay > 0 and events.has(began + delay) { break }
    is_on = is_responding.get(began + delay - run.times_ms[0]) else return :unknown
    if is_on { return :after_ms(delay) }
  }

  :no_reaction
}
