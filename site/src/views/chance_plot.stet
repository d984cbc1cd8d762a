// How many hits random selections of the same size would get, beside how many this one got.
import ../rules/hypergeometric { Draw }

pub view ChancePlot(draw: Draw, hits: Size) {
  expected = draw.expected_hits()

  // The axis reaches past the hits, and past all but a trace of what chance gives.
  last = max(F64(hits) * 1.1, expected + 4.0 * expected.sqrt()).ceil().to_int_clamped(5, 100_000)
  chances = List.filled_by(last + 1, count => draw.chance_of(count))
  tallest = chances.max_by(chance => chance.ordered_bits()) else 1.0
  position = 100.0 * (F64(hits) + 0.5) / F64(last + 1)

  <figure>
    <svg viewBox="0 0 {last + 1} 1" preserveAspectRatio="none" aria-hidden="true">
      for count, chance in chances if chance > tallest / 500.0 key count {
        <rect
          x={F64(count) + 0.06}
          width="0.88"
          y={1.0 - chance / tallest}
          height={chance / tallest}
        />
      }
    </svg>
    <div class="observed" class.leftward={position > 55.0} style.left="{position}%">
      <span>"{hits} found"</span>
    </div>
    <figcaption>
      <span>"0"</span>"What random selections of this size would find"<span>"{last}"</span>
    </figcaption>
  </figure>
}
