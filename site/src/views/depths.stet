// The sequencing depth of each of her samples.
import ../state/showing

pub view Depths(corrects_depth: Bool) {
  <section id="depths" class="panel slim" aria-label="Sequencing depth">
    <header>
      <h2>"Sequencing depth"</h2>
      <p class="readout">
        if corrects_depth {
          "Each sample's reads are divided by its depth"
        } else {
          "Not corrected, so every depth is 1"
        }
      </p>
    </header>
    <dl>
      for time, name in showing.sampling.times key time {
        replicates = showing.sampling.samples.filter(sample => sample.time == time)
        <div>
          <dt>{name}</dt>
          <dd>{replicates.map(sample => depth_text(sample.depth)).join(", ")}</dd>
        </div>
      }
    </dl>
  </section>
}

// A sample that nearly failed shouldn't seem to have a depth of zero.
fn depth_text(depth: F64) -> Text {
  depth.to_fixed(max(2, (1.0 - depth.log10().floor()).to_int_clamped(0, 20)))
}

expect [12.0, 1.516, 0.758, 0.00123].map(depth_text) == ["12.00", "1.52", "0.76", "0.0012"]
