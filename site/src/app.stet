import icons { Icon }
import ./state/query
import ./views/selection_panel { SelectionPanel }

view Page() {
  <div class="app">
    <header class="masthead">
      <Icon name={icons.sprout}/>
      <hgroup>
        <h1>"Drought Gene Explorer"</h1>
        <p id="experiment">
          "Invented experiment {query.seed}: {query.study.gene_count().with_commas()} genes, "
          "of which {query.study.silent.size.with_commas()} were silent and are left out"
        </p>
      </hgroup>
    </header>
    <main class="dashboard">
      <div class="column"><SelectionPanel/></div>
    </main>
  </div>
}
