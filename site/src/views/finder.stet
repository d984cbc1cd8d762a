// The search field for any gene or function, whether or not it's selected.
import widgets/combobox
import widgets/toasts
import ../text/search { Match, search }
import ../state/results
import ../state/showing
import ../state/tracing

var typed = ""
live matches = search(showing.study, @typed)

pub view Finder() {
  <div class="finder">
    <combobox.Combobox
      id="finder"
      aria-label="Find a gene or a function"
      placeholder="Find a gene or a function"
      text={@typed}
      options={@matches}
      mode={:auto_highlight}
      no_options={if @typed.is_blank() { none } else { "Nothing has that name." }}
      on.input={@typed = value}
      on.pick={pick(value)}
    >
      view row(found) {
        <span class="found">{found.name}</span>
        <small class="muted">
          match found.target {
            :function(_) => "function"
            :active_gene(_) => "gene"
            :silent_gene => "silent gene"
          }
        </small>
      }
    </combobox.Combobox>
  </div>
}

fn pick(found: Match) {
  @typed = ""
  match found.target {
    :function(function) => results.choose(function)
    :active_gene(id) => tracing.pin(id)
    :silent_gene => toasts.show(
      "{found.name} had too few reads to measure, so it has no curve and isn't counted."
    )
  }
}
