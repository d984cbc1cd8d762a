// The boxes that are drawn on the time curves, and the genes that they select.
import ./gene { Curve, Level }
import ./ids { ids_below }
import ./samples { Time }

pub table Fit | label: Str {
  through     | "passes through"
  inside      | "stays inside"
}

// A box runs from one time to another, and includes its edges.
pub data TimeBox { first: Time, last: Time, low: Level, high: Level, fit: Fit = :through }
  where first <= last and low <= high

pub fn TimeBox.admits(self, curve: Curve) -> Bool {
  require @last < curve.size

  spec span = curve[@first..@last + 1]
  spec is_all_above = every level in span { level > @high }
  spec is_all_below = every level in span { level < @low }
  claim if @fit == :through { result == not (is_all_above or is_all_below) }
  claim if @fit == :inside {
    result == every level in span { @low <= level <= @high }
  }

  levels = curve[@first..@last + 1]
  match @fit {
    // A curve has no gaps, so it meets the box even if it jumps across between two times.
    :through => levels.any(level => level >= @low) and levels.any(level => level <= @high)
    :inside => levels.all(level => @low <= level <= @high)
  }
}

pub fn are_on_the_chart(boxes: [TimeBox], curves: [Curve]) -> Bool {
  curves.all(curve => boxes.all(box => box.last < curve.size))
}

// Returns the ids of the curves that every box admits, in order.
pub fn select(curves: [Curve], boxes: [TimeBox]) -> List<Size> {
  require are_on_the_chart(boxes, curves)
  claim every id in result { id < curves.size }
  claim every id, curve in curves {
    result.has(id) == every box in boxes { box.admits(curve) }
  }

  claim every later in 1..result.size { result[later - 1] < result[later] }

  ids_below(curves.size).filter(id => boxes.all(box => box.admits(curves[id])))
}

pub proof fn another_box_never_adds_a_gene(curves: [Curve], boxes: [TimeBox], more: [TimeBox]) {
  require are_on_the_chart(more, curves), every box in boxes { more.has(box) }
  claim every id in select(curves, more) { select(curves, boxes).has(id) }
}
