// The boxes and any pasted list in words, with their controls.
import icons { Icon }
import ../rules/boxes { Fit, TimeBox }
import ../state/query
import ./box_layer { description }
import ./pasted_list { PasteButton }

pub view BoxList() {
  <div class="box-list" tabindex="-1">
    if query.list is some(list) {
      <div id="list-chip" class="box-chip">
        <Icon name={icons.list}/>
        <span>"List of {list.genes.size.with_noun("gene", "genes")}"</span>
        <button
          class="ghost icon small"
          aria-label="Remove the list"
          on.click={query.remove_list()}
        >
          <Icon name={icons.x}/>
        </button>
      </div>
    }
    for index, box in query.boxes key index {
      <div class="box-chip">
        <span class="box-number">"{index + 1}"</span>
        <select
          aria-label="How a curve meets box {index + 1}"
          value={box.fit}
          on.change={query.replace_box(index, TimeBox { ..box, fit: value })}
        >
          for fit in Fit.all { <option value={fit.name}>{fit.label}</option> }
        </select>
        <span class="extent">{description(box, query.sampling.times)}</span>
        <button
          class="ghost icon small"
          aria-label="Remove box {index + 1}"
          on.click={query.remove_box(index)}
        >
          <Icon name={icons.x}/>
        </button>
      </div>
    }
    <span class="box-buttons">
      <button class="ghost small" on.click={add_box()}>"Add box"</button>
      <PasteButton/>
      <button
        class="ghost small"
        disabled={query.boxes.is_empty() and query.list is none}
        on.click={query.clear()}
      >
        "Clear"
      </button>
    </span>
  </div>
}

fn add_box() {
  last = min(3, query.time_count - 1)
  query.add_box(TimeBox { first: last - 1, last, low: -100, high: 100 })
}
