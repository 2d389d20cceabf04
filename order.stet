// Finds a shift's cheapest order by dynamic programming (Held-Karp). A wave's table says what it
// costs to finish the whole shift, from each of its colors and with each set of its batches left.
// A cost of none means that it can't be done.

part of purgepath

// Some of a wave's batches, with a bit for each position.
type BatchSet = Int where 0 <= it < 1 << max_colors_per_wave
type BatchPosition = Int where 0 <= it < max_colors_per_wave

fn includes(set: BatchSet, at: BatchPosition) -> Bool { (set >> at) & 1 == 1 }

fn excluding(set: BatchSet, at: BatchPosition) -> BatchSet {
  claim every other in 0..max_colors_per_wave {
    includes(result, other) == (includes(set, other) and other != at)
  }

  claim if includes(set, at) { result < set }

  set & ~(1 << at)
}

fn Wave.all_batches(self) -> BatchSet {
  claim every at in 0..max_colors_per_wave { includes(result, at) == (at < @batches.size) }

  (1 << @batches.size) - 1
}

// If there are no jobs, it's left to the caller to find out whether the line can be closed.
fn cheapest_order(waves: [Wave], shift: Shift, changeovers: Changeovers) -> List<Job>? {
  proved require are_waves_of(waves, shift.jobs), is_for(changeovers, shift)
  claim if result is some(order) { is_allowed_order(order, shift.jobs) }
  claim every other: ShiftPlan {
    if is_rival_plan(other, shift, changeovers.sheet) {
      result is some(order)
        and is_at_most(cost_of_order(order, shift, changeovers), total_of(other))
    }
  }

  after = costs_after_waves(waves, shift, changeovers)
  spec outlook = Outlook { waves, after, shift, changeovers }
  spec least = least_from(shift.start, 0, outlook)
  proof no_plan_is_cheaper(outlook)

  var order = List<Job>(), in_line: Str = shift.start
  for at, wave in waves {
    invariant is_partial_order(order, shift.jobs)  // The order keeps the rules so far,
    invariant has_run_waves(order, waves, at)      // and holds the jobs of the earlier waves.
    invariant in_line == last_color(order, shift)
    invariant least
      == plus(cost_of_jobs(order, shift, changeovers), least_from(in_line, at, outlook))

    // A table takes up to 32 MB and there's no limit on waves, so each is made again, and not kept.
    to_finish = costs_to_finish(wave, after[at], changeovers)
    var left = wave.all_batches()
    proof begins_a_wave(order, waves, at, shift.jobs)  // None of its batches has run yet.
    while left != 0 {
      invariant is_partial_order(order, shift.jobs)      // It still keeps the rules,
      invariant is_running_wave(order, waves, at, left)  // and holds each batch that isn't left.
      invariant in_line == last_color(order, shift)
      invariant least
        == plus(cost_of_jobs(order, shift, changeovers), least_left(in_line, at, left, outlook))
      decreases left

      costs = costs_into(wave, in_line, changeovers)
      proof reads_the_table(
        in_line,
        left,
        costs.size,
        costs,
        to_finish,
        wave,
        after[at],
        changeovers,
      )
      (next, _) = try cheapest_next(costs, left, to_finish)
      proof pays_for_a_batch(order, wave, next, shift, changeovers)
      proof runs_a_batch(order, waves, at, left, next, shift.jobs)
      order.extend(wave.batches[next].jobs)
      in_line = wave.batches[next].color
      left = excluding(left, next)
    }

    proof ends_a_wave(order, waves, at, shift.jobs)
  }

  proof ends_the_shift(order, waves, shift.jobs)
  order
}

// For each wave, and each batch that it may end with, the least cost of the rest of the shift.
fn costs_after_waves(waves: [Wave], shift: Shift, changeovers: Changeovers) -> List<List<i128?>> {
  claim result.size == waves.size
  claim every at in 0..waves.size {
    looks_past(at, Outlook { waves, after: result, shift, changeovers })
  }

  var after = List<List<i128?>>.filled(waves.size, [])
  for at in reverse 0..waves.size {
    invariant every later in at..waves.size {
      looks_past(later, Outlook { waves, after, shift, changeovers })
    }

    after[at] = if at + 1 == waves.size {
      waves[at].batches.map(last => closing_cost(last.color, shift, changeovers))
    } else {
      costs_to_begin(waves[at + 1], waves[at], after[at + 1], changeovers)
    }
  }

  after
}

fn closing_cost(from: Str, shift: Shift, changeovers: Changeovers) -> i128? {
  claim result == cost_to_close(from, shift, changeovers)

  if shift.closing is some(to) { changeovers.cost(from, to) } else { 0 }
}

// The least cost of a wave and all that follows it, from each batch of the wave before.
fn costs_to_begin(
  wave: Wave,
  previous: Wave,
  after: [i128?],
  changeovers: Changeovers,
) -> List<i128?> {
  claim result.size == previous.batches.size
  claim every at, last in previous.batches {
    result[at]
      == least_next(last.color, wave.all_batches(), wave.batches.size, wave, after, changeovers)
  }

  to_finish = costs_to_finish(wave, after, changeovers)
  previous.batches.map(last => {
    costs = costs_into(wave, last.color, changeovers)
    proof reads_the_table(
      last.color,
      wave.all_batches(),
      costs.size,
      costs,
      to_finish,
      wave,
      after,
      changeovers,
    )
    cheapest_next(costs, wave.all_batches(), to_finish)?.1
  })
}

// A wave's table, by the set of batches that are left, and then by the batch that has just run.
fn costs_to_finish(wave: Wave, after: [i128?], changeovers: Changeovers) -> List<List<i128?>> {
  claim result.size == wave.all_batches() + 1 and is_table(result, wave, after, changeovers)

  between = wave.batches.map(last => costs_into(wave, last.color, changeovers))
  var to_finish: List<List<i128?>> = [copy after]
  for left in 1..wave.all_batches() + 1 {
    invariant to_finish.size == left and is_table(to_finish, wave, after, changeovers)

    row = between.map(costs => cheapest_next(costs, left, to_finish)?.1)
    prove every last, batch in wave.batches {
      row[last] == least_next(batch.color, left, wave.batches.size, wave, after, changeovers)
    } by {
      reads_the_table(
        batch.color,
        left,
        wave.batches.size,
        between[last],
        to_finish,
        wave,
        after,
        changeovers,
      )
    }

    to_finish.push(row)
  }

  to_finish
}

// The cost of the changeover from a color to each of a wave's batches.
fn costs_into(wave: Wave, from: Str, changeovers: Changeovers) -> List<i128?> {
  claim are_costs_into(result, wave, from, changeovers)

  wave.batches.map(batch => changeovers.cost(from, batch.color))
}

// The best of the batches that are left to run next, and the cost of finishing the shift that way.
fn cheapest_next(
  costs: [i128?],
  left: BatchSet,
  to_finish: [List<i128?>],
) -> (BatchPosition, i128)? {
  claim if result is some((next, _)) { next < costs.size and includes(left, next) }
  claim if result is some((next, total)) { total == cost_by_table(next, costs, left, to_finish) }
  claim result?.1 == least_by_table(costs.size, costs, left, to_finish)

  var best: (BatchPosition, i128)? = none
  for next, cost in costs {
    invariant best?.1 == least_by_table(next, costs, left, to_finish)

    if not includes(left, next) { continue }
    changeover = cost else continue
    rest = to_finish[excluding(left, next)][next] else continue

    // A tie keeps the earlier batch, whose first job was booked earlier.
    if best is some((_, least)) and least <= changeover + rest { continue }
    best = (next, changeover + rest)
  }

  best
}
