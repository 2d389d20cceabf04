// Why a shift may be refused. A wave's colors are counted in waves.stet, as its jobs are grouped.

part of purgepath

pub data DuplicateJob { name: Text }

DuplicateJob is Shown {
  fn text(self) -> Text { "the shift has more than one job named \"{@name}\"" }
}

// The time that it takes to order a wave doubles with each color.
pub const max_colors_per_wave = 16

pub data TooManyColors { wave: Int }

TooManyColors is Shown {
  fn text(self) -> Text {
    "wave {@wave} has more than {max_colors_per_wave} different colors"
  }
}

fn check_colors(shift: Shift, positions: Map<Text, Size>) fails UnknownColor {
  claim succeeds == are_all_known(shift, name => positions.has(name))
  claim if fails UnknownColor { name } { is_given(name, shift) and not positions.has(name) }

  check_color(shift.start, positions)
  for job in shift.jobs { check_color(job.color, positions) }
  if shift.closing is some(name) { check_color(name, positions) }
  for name in shift.reserved { check_color(name, positions) }
}

fn check_color(name: Str, positions: Map<Text, Size>) fails UnknownColor {
  if not positions.has(name) { fail UnknownColor { name } }
}

fn check_names(jobs: [Job]) fails DuplicateJob {
  claim succeeds == jobs.all_distinct(job => job.name)
  claim if fails DuplicateJob { name } { is_booked_twice(name, jobs) }

  var names = Set<Text>()
  for at, job in jobs {
    invariant every name in names {
      any i in 0..at { jobs[i].name == name }
    }

    if not names.add(job.name) { fail DuplicateJob { name: job.name } }
  }
}
