// The heat map's rows.
import ../rules/gene { Curve, peak_of }

// Marked genes come first. Then rising ones come before falling ones, and early before late.
pub fn heat_order(curves: [Curve], selected: [Size], marked: Set<Size>) -> List<Size> {
  claim is_permutation(result, selected)
  claim every later in 0..result.size {
    every earlier in 0..later { marked.has(result[earlier]) or not marked.has(result[later]) }
  }

  keyed = selected.map(id => (not marked.has(id), shape_of(curves[id]), id))
  keyed.sorted().map(it => it.2)
}

fn shape_of(curve: Curve) -> (Bool, Int, Int) {
  peak = peak_of(curve)
  (curve[peak] < 0, peak, -curve[peak].abs())
}

// A band is the mean of the rows from `start` up to `end`.
pub data Band { start: Size, end: Size, levels: List<Int> }

// When there are more rows than pixels, neighbors are averaged so that none is left out.
pub fn bands_of(curves: [Curve], rows: [Size], most_bands: Size) -> List<Band> {
  require most_bands > 0

  count = min(rows.size, most_bands)
  List.filled_by(count, band => {
    (start, end) = (band * rows.size / count, (band + 1) * rows.size / count)
    time_count = curves[rows[start]].size
    totals = List.filled_by(time_count, time => rows[start..end].sum(id => curves[id][time]))
    Band { start, end, levels: totals.map(total => total / (end - start)) }
  })
}
