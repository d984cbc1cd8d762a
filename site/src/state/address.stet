// Keeps the address up to date with what's showing, for reloads and links, and copies it.
import browser
import router
import widgets/toasts
import ../text/link { write_link }
import ./arrival
import ./history
import ./opened
import ./restoring { warn }
import ./results
import ./selection
import ./showing
import ./tracing

// Browsers limit how often an address may change, and a held arrow key would pass that limit. So
// each change takes a turn, and it's only held back if its turn is a long way off.
const turn_length = 400ms
const head_start = 6s

var next_turn = Clock.monotonic()

task keep_up {
  run while restoring.has_started
  restart on history.settled, results.chosen, results.likeness, tracing.pinned

  delay = @next_turn - Clock.monotonic() - head_start
  if delay > 0s { await sleep(delay) }
  @next_turn = max(@next_turn, Clock.monotonic()) + turn_length
  write_address()
}

pub action copy_link() {
  skip if running

  write_address()
  if await Clipboard.write(window.location.href) {
    toasts.show("Link copied", kind: :success)
  } else {
    warn("This browser wouldn't copy it. The address bar has the same link.")
  }

  if selection.list is not none {
    warn("The link leaves the list out, so it opens as if there were none.")
  }

  if has_her_boxes() {
    warn(
      "The link has the boxes, which can give away a gene's levels, as they do after "
        + "“Select genes that respond like this”."
    )
  }
}

fn has_her_boxes() -> Bool {
  match showing.experiment {
    :invented(_) => false
    :own(_) => not history.settled.boxes.is_empty()
    :awaited => not (arrival.link.boxes else "").is_empty()
  }
}

fn write_address() {
  corrects_depth = match showing.experiment {
    :invented(_) => true
    :own(number) => opened.files[number].corrects_depth
    :awaited => return router.replace(arrival.awaiting_address)
  }

  function = results.chosen.map(results.name_of)
  gene = tracing.pinned.map(id => showing.study.background[id].locus)
  router.replace(
    write_link(
      showing.short_name, history.settled.boxes, corrects_depth, function, results.likeness, gene,
    )
  )
}
