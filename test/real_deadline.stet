// A deadline that passes while a shift is being ordered. In a test, that work takes no time at all.

import purgepath { Color, Job, Palette, Shift, ShiftPlan }
import tasks

// Each wave has 16 colors, and takes about 0.15 s to order.
fn plan(wave_count: Size) -> ShiftPlan? {
  palette = Palette.new(List.filled_by(16, i => Color { name: "{i}", shade: :light }))
  jobs = List.filled_by(16 * wave_count, i => Job { name: "{i}", color: "{i % 16}", wave: i / 16 })
  palette.plan_shift(Shift { start: "0", jobs }, (_, _, _) => 1)
}

fn outlasts_a_deadline() -> Bool {
  whole = plan(4)
  began = Clock.monotonic()
  late = tasks.within(10ms, () => plan(4))
  Clock.monotonic() - began > 10ms and whole?.jobs.size == 64 and late == :whole(whole)
}

fn is_stopped_by_a_cpu_limit() -> Bool {
  _ = tasks.isolated(
    limits: tasks.Limits { cpu: :total(100ms) },
    () => plan(40),
  ) catch tasks.StopReport(report) {
    return report.reason is :cpu
  }

  false
}

fn main() -> u8 {
  if not outlasts_a_deadline() {
    Log.line("a shift should outlast its deadline, and get the same plan")
    return 1
  }

  if not is_stopped_by_a_cpu_limit() {
    Log.line("a limit on CPU time should stop a shift")
    return 1
  }

  0
}
