// The heat map's rows.
import ../rules/gene { Curve, peak_of }

// The followed function's hits come first. Then rising ones come before falling ones, and early
// before late.
pub fn heat_order(curves: [Curve], selected: [Size], hits: Set<Size>) -> List<Size> {
  claim is_permutation(result, selected)
  claim every later in 0..result.size {
    every earlier in 0..later { hits.has(result[earlier]) or not hits.has(result[later]) }
  }

  keyed = selected.map(id => (not hits.has(id), shape_of(curves[id]), id))
  keyed.sorted().map(it => it.2)
}

fn shape_of(curve: Curve) -> (Bool, Int, Int) {
  peak = peak_of(curve)
  (curve[peak] < 0, peak, -curve[peak].abs())
}

// Returns the start and the end of the rows that a pixel stands for. The rows share the map's
// height evenly, so that's the one that has the pixel's middle, or else those whose middles it has.
pub fn rows_at(pixel: Size, pixels: Size, row_count: Size) -> (Int, Int) {
  require pixels > 0

  if row_count > pixels {
    return (edge(pixel, pixels, row_count), edge(pixel + 1, pixels, row_count))
  }

  row = (2 * pixel + 1) * row_count / (2 * pixels)
  (row, row + 1)
}

// A band is the mean of the rows from `start` up to `end`, and fills the pixels from `top` down to
// `bottom`.
pub data Band { start: Size, end: Size, top: Size, bottom: Size, levels: List<Int> }

// When there are more rows than pixels, neighbors are averaged so that none is left out.
pub fn bands_of(curves: [Curve], rows: [Size], pixels: Size) -> List<Band> {
  require pixels > 0

  // The bands take every row and every pixel, once each.
  claim result.size == min(rows.size, pixels)
  claim every band in result { band.start < band.end and band.top < band.bottom }
  claim if result.first() is some(first) { first.start == 0 and first.top == 0 }
  claim if result.last() is some(last) { last.end == rows.size and last.bottom == pixels }
  claim every at in 1..result.size {
    result[at].start == result[at - 1].end and result[at].top == result[at - 1].bottom
  }

  // No pixel has the colors of other genes than those that pointing at it can give.
  claim every band in result {
    every pixel in band.top..band.bottom {
      rows_at(pixel, pixels, rows.size) == (band.start, band.end)
    }
  }

  claim every band in result {
    band.levels == mean_levels(curves, rows[band.start..band.end])
  }

  count = min(rows.size, pixels)
  List.filled_by(count, band => {
    (start, end) = (edge(band, count, rows.size), edge(band + 1, count, rows.size))
    (top, bottom) = (edge(band, count, pixels), edge(band + 1, count, pixels))

    prove every pixel in top..bottom { rows_at(pixel, pixels, rows.size) == (start, end) } by {
      if rows.size <= pixels { has_its_middle(band, pixel, pixels, rows.size) }
    }

    Band { start, end, top, bottom, levels: mean_levels(curves, rows[start..end]) }
  })
}

fn mean_levels(curves: [Curve], ids: [Size]) -> List<Int> {
  claim result.size == curves[ids[0]].size
  claim every time, level in result { level == ids.sum(id => curves[id][time]) / ids.size }

  List.filled_by(curves[ids[0]].size, time => ids.sum(id => curves[id][time]) / ids.size)
}

// Returns where a band begins when `count` of them share `total`, to the nearest whole number.
fn edge(band: Size, count: Size, total: Size) -> Size {
  require count > 0
  claim if band == count { result == total }
  claim if total == count { result == band }

  (2 * band * total + count - 1) / (2 * count)
}

// With no more rows than pixels, each pixel of a band has its middle in that band's row.
proof fn has_its_middle(row: Size, pixel: Size, pixels: Size, rows: Size) {
  require row < rows <= pixels, edge(row, rows, pixels) <= pixel < edge(row + 1, rows, pixels)
  claim (2 * pixel + 1) * rows / (2 * pixels) == row
}
