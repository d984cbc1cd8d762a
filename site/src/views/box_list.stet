// The boxes and any pasted list in words, with their controls.
import icons { Icon }
import ../rules/boxes { Fit, TimeBox }
import ../state/selection
import ../state/showing
import ../state/steps
import ../text/levels { box_text }
import ./pasted_list { PasteButton }

pub view BoxList() {
  <div class="box-list" tabindex="-1">
    if selection.list is some(list) {
      <div id="list-chip" class="box-chip">
        <Icon name={icons.list}/>
        <span>"List of {list.genes.size.with_noun("gene", "genes")}"</span>
        <button
          class="ghost icon small"
          aria-label="Remove the list"
          on.click={steps.remove_list()}
        >
          <Icon name={icons.x}/>
        </button>
      </div>
    }
    for index, box in selection.boxes key index {
      <div class="box-chip">
        <span class="box-number">"{index + 1}"</span>
        <select
          aria-label="How a curve meets box {index + 1}"
          value={box.fit}
          on.change={steps.replace_box(index, TimeBox { ..box, fit: value })}
        >
          for fit in Fit.all { <option value={fit.name}>{fit.label}</option> }
        </select>
        <span class="extent">{box_text(box, showing.sampling.times)}</span>
        <button
          class="ghost icon small"
          aria-label="Remove box {index + 1}"
          on.click={steps.remove_box(index)}
        >
          <Icon name={icons.x}/>
        </button>
      </div>
    }
    <span class="box-buttons">
      <button class="ghost small" on.click={add_box()}>"Add box"</button>
      <PasteButton/>
      <button
        class="ghost small"
        disabled={selection.boxes.is_empty() and selection.list is none}
        on.click={steps.clear_boxes_and_list()}
      >
        "Clear"
      </button>
    </span>
  </div>
}

fn add_box() {
  last = min(3, showing.time_count - 1)
  steps.add_box(TimeBox { first: last - 1, last, low: -100, high: 100 })
}
