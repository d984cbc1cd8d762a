import icons { Icon }
import widgets/toasts
import widgets/tooltips
import ./state/query
import ./views/chromosome_strip { ChromosomeStrip }
import ./views/details_panel { DetailsPanel }
import ./views/finder { Finder }
import ./views/function_chart { FunctionChart }
import ./views/gene_card { GeneCard }
import ./views/heat_map { HeatMap }
import ./views/lead_card { LeadCard }
import ./views/selection_panel { SelectionPanel }
import ./views/toolbar { Toolbar, press_shortcut }

view Page() {
  <div class="app" on.keydown={press_shortcut(event)}>
    <header class="masthead">
      <Icon name={icons.sprout}/>
      <hgroup>
        <h1>"Drought Gene Explorer"</h1>
        <p id="experiment">
          "Invented experiment {query.seed}: {query.study.gene_count().with_commas()} genes, "
          "of which {query.study.silent.size.with_commas()} were silent and are left out"
        </p>
      </hgroup>
      <Finder/>
      <Toolbar/>
    </header>
    <main class="dashboard">
      <div class="column"><SelectionPanel/><HeatMap/><ChromosomeStrip/></div>
      <div class="column"><FunctionChart/><LeadCard/></div>
      <DetailsPanel/>
      <GeneCard/>
    </main>
    <toasts.ToastList/>
    <tooltips.Tooltips/>
  </div>
}
