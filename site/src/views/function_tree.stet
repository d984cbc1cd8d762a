// The whole hierarchy of labels. One that has several parents appears under each of them.
import extra/tree_view { Item }
import ../rules/ids { ids_below }
import ../state/query
import ../state/results

pub view FunctionTree() {
  live selected = Set.of(query.selected)
  live items = roots().map(root => item_for(root, "", @selected))

  var current = results.subject.map(first_path_to) else ""

  // The tree scrolls the page to a new selection, which would ruin a drag. So when the function is
  // changed from elsewhere, the tree lets go of it and doesn't follow.
  task let_go {
    restart on results.subject

    if function_at(@current) != results.subject { @current = "" }
  }

  <p class="muted">
    "A gene counts once under a function, however many narrower labels lead there. So a total may "
    "be less than the sum of its parts."
  </p>
  <tree_view.Tree
    items={@items}
    label="Function hierarchy"
    selected={@current}
    selects_branches={true}
    class="long-table"
    on.select={
      @current = value
      results.choose(function_at(value))
    }
  />
}

fn roots() -> List<Size> {
  labels = query.study.hierarchy.labels
  ids_below(labels.size).filter(id => labels[id].parents.is_empty())
}

// An item's id is the path of functions that leads to it, such as "/0/1/2".
fn item_for(function: Size, parent_path: Str, selected: Set<Size>) -> Item {
  path = "{parent_path}/{function}"
  members = query.study.members[function]
  Item {
    id: path,
    label: results.name_of(function),
    detail: "{members.count(id => selected.has(id)).with_commas()} of {members.size.with_commas()} selected",
    children: query.study.hierarchy.children(function)
      .map(child => item_for(child, path, selected)),
  }
}

fn function_at(path: Str) -> Size? { Size.of(try (try path.cut_last('/').1).to_int()) }

fn first_path_to(function: Size) -> Text {
  parent = query.study.hierarchy.labels[function].parents.first() else return "/{function}"
  "{first_path_to(parent)}/{function}"
}
