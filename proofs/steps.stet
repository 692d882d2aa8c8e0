// Shows that rounding never stalls a trail, or takes it past the angle that it's going to.

part of trail

proof fn equal_step_falls_short(from: F64, to: F64, max_step: F64, steps: F64) {
  require 0.001 <= max_step <= 90.0, to.abs() <= 360.0, to == from or is_beyond(to, from)
  require identical(steps, ((to - from).abs() / max_step - 1e-6).ceil()), not steps <= 1.0
  claim is_beyond(from + (to - from) / steps, from) and is_beyond(to, from + (to - from) / steps)

  part_way(from, to, steps)
}

proof fn part_way(from: F64, to: F64, steps: F64) {
  require from.abs() <= 360.0, to.abs() <= 360.0, 2.0 <= steps <= 1e6
  claim if to - from >= 0.0009 { from < from + (to - from) / steps < to }
  claim if to - from <= -0.0009 { to < from + (to - from) / steps < from }
}

// A step either goes all the way, or is long enough to get somewhere.
spec fn is_step_toward(step: F64, from: F64, to: F64) -> Bool {
  identical(step, to - from)
    or (to > 0.0 and shortest_step <= step <= 2000.0)
    or (to < 0.0 and -2000.0 <= step <= -shortest_step)
}

proof fn short_step_falls_short(from: F64, to: F64, step: F64, next: F64) {
  require to.abs() <= 450.0, is_beyond(to, from), is_step_toward(step, from, to)
  require identical(next, if (to - from).abs() <= step.abs() * 1.25 { to } else { from + step })
  claim is_beyond(next, from)
  claim next == to or (is_beyond(to, next) and is_step_toward(step * 2.0, next, to))
  claim next == to or is_step_toward(step * 4.0, next, to)
  claim (((next - from) / 2.0).abs() < shortest_step)
    or is_step_toward((next - from) / 2.0, from, to)

  if identical(step, to - from) { prove (to - from).abs() <= step.abs() * 1.25 }
}
