// "Paste a list", and what the page says of the list that's in use.
import widgets/dialog
import ../rules/gene_list { GeneList, Unused, entries_in, list_of }
import ../state/showing
import ../state/steps
import ../text/quoting { quoted }

pub const most_named = 20

pub view PasteButton() {
  var shows_dialog = false

  <button class="ghost small" on.click={@shows_dialog = true}>"Paste a list"</button>
  if @shows_dialog { <PasteDialog on.close={@shows_dialog = false}/> }
}

view PasteDialog(on.close) {
  var text = ""

  // These are the entries of a list that gave no gene.
  var refused: List<Unused>? = none

  fn submit() {
    list = list_of(showing.study, entries_in(@text, showing.study))
    if list.genes.is_empty() {
      @refused = list.unused
      return
    }

    steps.use_list(list)
    on.close()
  }

  <dialog.Dialog class="paste-dialog" aria-labelledby="paste-title" on.close={on.close()}>
    <h2 id="paste-title">"Paste a list"</h2>
    <form on.submit={submit()}>
      <p>
        "Separate the entries with spaces, tabs, commas, semicolons or line ends. A name such as "
        "PIP2;1 stays whole, if this experiment has it and it isn't joined to another by a semicolon. "
        "Capitals don't matter. The list replaces the boxes and any earlier list."
      </p>
      // A browser may keep what's in a field, or send it away to check its spelling.
      <label>
        "Loci or names"
        <textarea
          rows="8"
          autofocus
          autocomplete="off"
          spellcheck={false}
          value={edit @text}
          on.input={@refused = none}
        ></textarea>
      </label>
      if @refused is some(unused) {
        <div id="list-refusal" class="alert danger" role="alert">
          <div>
            <p>"There's nothing to use, so nothing has changed. {unused_in_words(unused.size)}"</p>
            <UnusedEntries unused={unused}/>
          </div>
        </div>
      }
      <footer>
        <button type="button" on.click={on.close()}>"Cancel"</button>
        <button class="primary">"Use this list"</button>
      </footer>
    </form>
  </dialog.Dialog>
}

pub view ListReport(list: GeneList) {
  <div id="list-report" role="status">
    <p>
      "The list gave {list.genes.size.with_noun("gene", "genes")}. "
      if list.unused.is_empty() {
        "Every entry was used."
      } else {
        {unused_in_words(list.unused.size)}
      }
    </p>
    <UnusedEntries unused={list.unused}/>
  </div>
}

fn unused_in_words(count: Size) -> Text {
  if count == 0 { return "The list is blank." }
  ending = if count > most_named { ". These are the first {most_named}:" } else { ":" }
  "{count.with_noun("entry wasn't", "entries weren't")} used{ending}"
}

view UnusedEntries(unused: [Unused]) {
  if not unused.is_empty() {
    <ul class="unused">
      for it in unused.first_items(most_named) key it.entry {
        <li>
          <b>{quoted(it.entry)}</b>
          match it.reason {
            :unknown => " is unknown"
            :silent => " is silent, with too few reads"
          }
        </li>
      }
    </ul>
  }
}
