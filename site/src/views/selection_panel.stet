// The panel in which genes are selected by their response.
import ../invented/design { has_invented_times }
import ../invented/starting_points { StartingPoint }
import ../state/selection
import ../state/showing
import ../state/steps
import ./box_list { BoxList }
import ./curves { TimeChart }
import ./pasted_list { ListReport }

pub view SelectionPanel() {
  <section id="selection-panel" class="panel" aria-label="Response over time">
    <header>
      <hgroup>
        <h2>"Response over time"</h2>
        <p>
          if selection.list is none {
            "Drag on the chart to draw a box that curves must pass through."
          } else {
            "Only listed genes are selected, and any boxes narrow them."
          }
        </p>
      </hgroup>
      <p class="tally" role="status">
        <strong>{selection.genes.size.with_commas()}</strong>
        " of {showing.study.background.size.with_commas()} active genes"
      </p>
    </header>
    if has_invented_times(showing.sampling) { <StartingPoints/> }
    <TimeChart/>
    <BoxList/>
    if selection.list is some(list) { <ListReport list={list.value}/> }
  </section>
}

view StartingPoints() {
  <div class="starting-points" role="group" aria-label="Starting points">
    for point in StartingPoint.all {
      <button
        class="small"
        aria-pressed={selection.boxes == point.boxes()}
        on.click={steps.use_starting_point(point)}
      >
        {point.label}
      </button>
    }
  </div>
}
