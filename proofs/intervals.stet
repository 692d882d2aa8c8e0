// Says why refining never solves a heel twice: each new one is inside an interval that had none.

part of refine

spec fn are_unexplored(intervals: [Interval], points: [Point]) -> Bool {
  (every interval in intervals { is_in_range(interval) })
    and (every interval in intervals {
      every point in points { not is_inside(point.heel, interval) }
    })
    and every j in 0..intervals.size {
      every i in 0..j { are_apart(intervals[i], intervals[j]) }
    }
}

spec fn is_in_range(interval: Interval) -> Bool {
  interval.inner.position.heel.abs() <= 450.0 and interval.outer.position.heel.abs() <= 450.0
}

spec fn is_inside(heel: F64, interval: Interval) -> Bool {
  (from, to) = (interval.inner.position.heel, interval.outer.position.heel)
  from < heel < to or to < heel < from
}

spec fn are_apart(a: Interval, b: Interval) -> Bool { is_to_port_of(a, b) or is_to_port_of(b, a) }

spec fn is_to_port_of(a: Interval, b: Interval) -> Bool {
  a.inner.position.heel <= b.inner.position.heel
    and a.inner.position.heel <= b.outer.position.heel
    and a.outer.position.heel <= b.inner.position.heel
    and a.outer.position.heel <= b.outer.position.heel
}

proof fn halves_stay_apart(whole: Interval, first: Interval, second: Interval, others: [Interval]) {
  require is_inside(first.outer.position.heel, whole)
  require identical(first.inner.position.heel, whole.inner.position.heel)
  require identical(first.outer.position.heel, second.inner.position.heel)
  require identical(second.outer.position.heel, whole.outer.position.heel)
  require every other in others { are_apart(whole, other) }
  claim are_apart(first, second)
  claim every other in others { are_apart(first, other) and are_apart(second, other) }
}
