import icons { Icon }
import widgets/toasts
import widgets/tooltips
import ./state/opened
import ./state/showing
import ./views/chromosome_strip { ChromosomeStrip }
import ./views/depths { Depths }
import ./views/details_panel { DetailsPanel }
import ./views/finder { Finder }
import ./views/function_chart { FunctionChart }
import ./views/gene_card { GeneCard }
import ./views/heat_map { HeatMap }
import ./views/lead_card { LeadCard }
import ./views/open_data { FilesRequest, OpenDialog }
import ./views/selection_panel { SelectionPanel }
import ./views/toolbar { Toolbar, press_shortcut }

view Page() {
  <div class="app" on.keydown={press_shortcut(event)}>
    <header class="masthead">
      <Icon name={icons.sprout}/>
      <hgroup>
        <h1>"Drought Gene Explorer"</h1>
        <p id="experiment">{summary()}</p>
      </hgroup>
      if showing.experiment is not :awaited { <Finder/> }
      <Toolbar/>
    </header>

    // What the tables and the tree remember is about one hierarchy and its times, hence the key.
    if showing.experiment is :awaited {
      <FilesRequest/>
    } else {
      <Dashboard key={showing.experiment.hierarchy()}/>
    }
    <OpenDialog/>
    <toasts.ToastList/>
    <tooltips.Tooltips/>
  </div>
}

view Dashboard() {
  <main class="dashboard">
    <div class="column">
      <SelectionPanel/>
      <HeatMap/>
      <ChromosomeStrip/>
      if showing.experiment is :own(number) {
        <Depths corrects_depth={opened.files[number].corrects_depth}/>
      }
    </div>
    <div class="column"><FunctionChart/><LeadCard/></div>
    <DetailsPanel/>
    <GeneCard/>
  </main>
}

fn summary() -> Text {
  name = match showing.experiment {
    :invented(seed) => "Invented experiment {seed}"
    :own(number) => opened.files[number].genes_file_name
    :awaited => return "Your experiment's files aren't open yet"
  }

  silent = showing.study.silent.size
  left_out = if silent == 1 { "was silent and is" } else { "were silent and are" }
  genes = showing.study.gene_count().with_noun("gene", "genes")
  "{name}: {genes}, of which {silent.with_commas()} {left_out} left out"
}
