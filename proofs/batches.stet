// How a shift's jobs are grouped, and why running the groups one by one keeps the rules of order.

part of purgepath

spec fn has_distinct_colors(batches: [Batch]) -> Bool {
  every i in 0..batches.size {
    every j in 0..i { batches[i].color != batches[j].color }
  }
}

spec fn are_batches_of(batches: [Batch], jobs: [Job]) -> Bool {
  has_distinct_colors(batches)
    and (every batch in batches {
      batch.jobs.size > 0 and batch.jobs == jobs.filter(job => job.color == batch.color)
    })
    and every job in jobs {
      any batch in batches { batch.color == job.color }
    }
}

spec fn is_wave_of(wave: Wave, booked: [Job]) -> Bool {
  wave.batches.size > 0
    and has_distinct_colors(wave.batches)
    and (every batch in wave.batches {
      batch.jobs.size > 0 and batch.jobs == batch_in(booked, wave.number, batch.color)
    })
    and every job in booked {
      if job.wave == wave.number {
        any batch in wave.batches { batch.color == job.color }
      }
    }
}

proof fn splits_into_batches(wave: Wave, booked: [Job]) {
  require are_batches_of(wave.batches, booked.filter(job => job.wave == wave.number))
  require any job in booked { job.wave == wave.number }
  claim is_wave_of(wave, booked)

  prove every batch in wave.batches {
    batch.jobs == batch_in(booked, wave.number, batch.color)
  } by {
    filters_twice(booked, wave.number, batch.color)
  }
}

proof fn filters_twice(jobs: [Job], wave: Int, color: Str) {
  claim jobs.filter(job => job.wave == wave).filter(job => job.color == color)
    == batch_in(jobs, wave, color)
}

spec fn are_waves_of(waves: [Wave], booked: [Job]) -> Bool {
  (every i in 0..waves.size {
    every j in 0..i { waves[j].number < waves[i].number }
  })
    and (every wave in waves { is_wave_of(wave, booked) })
    and every job in booked {
      any wave in waves { wave.number == job.wave }
    }
}

// The 16 here is has_over_16_colors's, so this fails if a Wave may hold more batches than that.
proof fn fits_in_a_wave(number: Int, waves: [Wave], booked: [Job]) {
  require are_waves_of(waves, booked)
  claim not has_over_16_colors(number, booked)

  members = booked.filter(job => job.wave == number)
  prove every names: List<Text> {
    if are_colors_of(names, members) { names.size <= 16 }
  } by {
    if waves.first_where(wave => wave.number == number) is some(wave) {
      colors = wave.batches.map(batch => batch.color)
      prove every name in names { colors.has(name) }
      pigeonhole(names, name => name, colors)
    } else {
      prove members.size == 0
      prove if names.size > 0 {
        any job in members { job.color == names[0] }
      }
    }
  }
}

spec fn has_begun(order: [Job], wave: Int, color: Str) -> Bool {
  any job in order { job.wave == wave and job.color == color }
}

// The start of an allowed order. Each batch that it has begun is whole.
spec fn is_partial_order(order: [Job], booked: [Job]) -> Bool {
  is_in_wave_order(order) and keeps_batches_together(order) and every job in order {
    batch_in(order, job.wave, job.color) == batch_in(booked, job.wave, job.color)
  }
}

// The order has begun every batch of the first `count` waves, and none of a later one.
spec fn has_run_waves(order: [Job], waves: [Wave], count: Int) -> Bool {
  0 <= count <= waves.size
    and (every job in order { count > 0 and job.wave <= waves[count - 1].number })
    and has_begun_waves(order, waves, count)
}

spec fn has_begun_waves(order: [Job], waves: [Wave], count: Int) -> Bool {
  count <= waves.size and every at in 0..count {
    every batch in waves[at].batches { has_begun(order, waves[at].number, batch.color) }
  }
}

// The order has got as far as one wave, and `left` is the batches of it that haven't begun.
spec fn is_running_wave(order: [Job], waves: [Wave], at: Int, left: BatchSet) -> Bool {
  0 <= at < waves.size
    and has_begun_waves(order, waves, at)
    and (every job in order { job.wave <= waves[at].number })
    and are_left(left, waves[at], order)
}

spec fn are_left(left: BatchSet, wave: Wave, order: [Job]) -> Bool {
  every at in 0..max_colors_per_wave {
    includes(left, at)
      == (at < wave.batches.size and not has_begun(order, wave.number, wave.batches[at].color))
  }
}

proof fn begins_a_wave(order: [Job], waves: [Wave], at: Int, booked: [Job]) {
  require are_waves_of(waves, booked), has_run_waves(order, waves, at), at < waves.size
  claim is_running_wave(order, waves, at, waves[at].all_batches())
}

proof fn runs_a_batch(
  order: [Job],
  waves: [Wave],
  at: Int,
  left: BatchSet,
  next: BatchPosition,
  booked: [Job],
) {
  require are_waves_of(waves, booked), is_partial_order(order, booked)
  require is_running_wave(order, waves, at, left), includes(left, next)
  claim is_partial_order(order + waves[at].batches[next].jobs, booked)
  claim is_running_wave(order + waves[at].batches[next].jobs, waves, at, excluding(left, next))

  wave = waves[at]
  batch = wave.batches[next]
  adds_a_batch(order, wave.number, batch.color, booked)
}

proof fn adds_a_batch(order: [Job], wave: Int, color: Str, booked: [Job]) {
  require is_partial_order(order, booked), not has_begun(order, wave, color)
  require every job in order { job.wave <= wave }
  claim is_partial_order(order + batch_in(booked, wave, color), booked)

  added = batch_in(booked, wave, color)
  prove every job in added { job.wave == wave and job.color == color }
}

proof fn ends_a_wave(order: [Job], waves: [Wave], at: Int, booked: [Job]) {
  require are_waves_of(waves, booked), is_running_wave(order, waves, at, 0)
  claim has_run_waves(order, waves, at + 1)
}

proof fn ends_the_shift(order: [Job], waves: [Wave], booked: [Job]) {
  require are_waves_of(waves, booked), is_partial_order(order, booked)
  require has_run_waves(order, waves, waves.size)
  claim is_allowed_order(order, booked)

  prove every job in booked {
    batch_in(order, job.wave, job.color) == batch_in(booked, job.wave, job.color)
  }

  prove every job in order + booked { order.count_of(job) == booked.count_of(job) } by {
    // Both lists have the same batches, so they have each job the same number of times.
    is_counted_in_its_batch(job, order)
    is_counted_in_its_batch(job, booked)
  }
}

proof fn is_counted_in_its_batch(job: Job, jobs: [Job]) {
  claim jobs.count_of(job) == batch_in(jobs, job.wave, job.color).count_of(job)
}
