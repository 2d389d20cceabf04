// Groups a shift's jobs into waves, and a wave's jobs into batches of one color.

part of purgepath

// The jobs of one color in one wave, in booked order.
type Batch { color: Text, jobs: List<Job> }

// The batches are in the order in which their first jobs were booked.
type Wave { number: Int, batches: List<Batch> } where batches.size <= max_colors_per_wave

// Returns the waves from the lowest to the highest.
fn waves_of(jobs: [Job]) -> List<Wave> fails TooManyColors {
  claim if succeeds {
    every wave: Int { not has_over_16_colors(wave, jobs) }
  }

  claim if fails TooManyColors { wave } { has_over_16_colors(wave, jobs) }
  claim if succeeds { are_waves_of(result, jobs) }

  var waves = List<Wave>()
  by_wave = jobs.group_by(job => job.wave)
  for number, members in by_wave {
    invariant every wave in waves { is_wave_of(wave, jobs) and not _rest.has(wave.number) }
    invariant waves.all_distinct(wave => wave.number)
    invariant every job in jobs {
      _rest.has(job.wave) or any wave in waves { wave.number == job.wave }
    }

    wave = Wave.new(number, members)
    proof splits_into_batches(wave, jobs)
    waves.push(wave)
  }

  waves.sort_by(wave => wave.number)
  prove every wave: Int { not has_over_16_colors(wave, jobs) } by {
    fits_in_a_wave(wave, waves, jobs)
  }

  waves
}

fn Wave.new(number: Int, jobs: [Job]) -> Wave fails TooManyColors {
  claim if succeeds {
    result.number == number and are_batches_of(result.batches, jobs)
  }

  // The 16 is has_over_16_colors's, which doesn't depend on the constant that it checks.
  claim if fails TooManyColors { wave } {
    wave == number and any names: List<Text> { names.size > 16 and are_colors_of(names, jobs) }
  }

  by_color = jobs.group_by(job => job.color)
  prove are_colors_of(by_color.keys(), jobs)
  if by_color.size > max_colors_per_wave { fail TooManyColors { wave: number } }
  Wave { number, batches: by_color.map((color, members) => Batch { color, jobs: members }) }
}
