// The whole hierarchy of labels. One that has several parents appears under each of them.
import extra/tree_view { Item }
import extra/viewers/trees
import ../rules/ids { ids_below }
import ../state/results
import ../state/selection
import ../state/showing

pub view FunctionTree() {
  var current = results.followed.map(first_path_to) else ""
  var open_paths = List<Text>()

  live selected = Set.of(selection.genes)
  live branches = Set.of(showing.study.hierarchy.labels.flat_map(label => label.parents))

  // Only the open branches are made, since a large hierarchy can have millions of paths.
  live items = trees.open_items(
    @open_paths,
    @current,
    path => items_under(path else "", @branches, @selected),
    path => parent_of(path),
  )

  // The tree scrolls the page to a new selection, which would ruin a drag. So when the function is
  // changed from elsewhere, the tree lets go of it and doesn't follow.
  task let_go {
    restart on results.followed

    if function_at(@current) != results.followed { @current = "" }
  }

  <p class="muted">
    "A gene counts once under a function, however many narrower labels lead there. So a total may "
    "be less than the sum of its parts."
  </p>
  <tree_view.Tree
    items={@items}
    label="Function hierarchy"
    selected={@current}
    selects_branches={true}
    class="long-table"
    on.request={@open_paths = value}
    on.select={
      @current = value
      results.choose(function_at(value))
    }
  />
}

fn roots() -> List<Size> {
  labels = showing.study.hierarchy.labels
  ids_below(labels.size).filter(id => labels[id].parents.is_empty())
}

// An item's id is the path of functions that leads to it, such as "/0/1/2".
fn items_under(path: Str, branches: Set<Size>, selected: Set<Size>) -> List<Item> {
  functions = function_at(path).map(parent => showing.study.hierarchy.children(parent)) else roots()
  functions.map(function => {
    members = showing.study.members[function]
    Item {
      id: "{path}/{function}",
      label: results.name_of(function),
      detail: "{members.count(id => selected.has(id)).with_commas()} of {members.size.with_commas()} selected",
      needs_children: branches.has(function),
    }
  })
}

fn parent_of(path: Str) -> Text? {
  parent = path.cut_last('/').0
  if parent.is_empty() { none } else { parent }
}

fn function_at(path: Str) -> Size? { Size.of(try (try path.cut_last('/').1).to_int()) }

fn first_path_to(function: Size) -> Text {
  var path = "/{function}", top = function
  while showing.study.hierarchy.labels[top].parents.first() is some(parent) {
    (path, top) = ("/{parent}{path}", parent)
  }

  path
}
