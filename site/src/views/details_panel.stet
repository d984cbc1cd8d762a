// The lists below the charts.
import widgets/tabs
import ./downloads { Downloads }
import ./function_table { FunctionTable }
import ./function_tree { FunctionTree }
import ./gene_table { GeneTable }

table Listing | label: Str {
  genes       | "Selected genes"
  tests       | "Every test"
  hierarchy   | "Hierarchy"
}

var listing = Listing.genes

pub view DetailsPanel() {
  <section class="panel" aria-label="Details">
    <header class="tab-row">
      <tabs.Tabs
        id="details"
        aria-label="Lists"
        items={Listing.all}
        selected={@listing}
        on.select={@listing = value}
      >
        view label(tab) { {tab.label} }
      </tabs.Tabs>
      <Downloads/>
    </header>
    <tabs.Panel id="details" class="listing">
      match @listing {
        :genes => <GeneTable/>
        :tests => <FunctionTable/>
        :hierarchy => <FunctionTree/>
      }
    </tabs.Panel>
  </section>
}
