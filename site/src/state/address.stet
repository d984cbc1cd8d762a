// Keeps the experiment, the boxes and the chosen function in the address, for reloads and links.
import browser
import router
import widgets/toasts
import ../rules/link { write_boxes }
import ./query
import ./results

// Browsers limit how often an address may change, and a held arrow key would pass that limit.
const pause = 200ms

task read_link {
  if router.query("function") is some(name) {
    match query.study.hierarchy.find(name) {
      some(function) => results.choose(function)
      none => warn("That link's function is damaged, so it isn't followed.")
    }
  }

  names_a_query = router.query("experiment") is not none or router.query("boxes") is not none
  if names_a_query and query.linked() is none {
    warn("That link is damaged, so this is the first example instead.")
  }
}

task keep_up {
  restart on query.settled, results.chosen

  await sleep(pause)
  update()
}

pub action copy_link() {
  skip if running

  update()
  if await Clipboard.write(window.location.href) {
    toasts.show("Link copied", kind: :success)
  } else {
    warn("This browser wouldn't copy it. The address bar has the same link.")
  }
}

fn warn(message: Str) { toasts.show(message, kind: :warning) }

fn update() {
  (seed, boxes) = (query.settled.seed, write_boxes(query.settled.boxes))
  match results.chosen.map(results.name_of) {
    some(name) => router.replace("?experiment={seed}&boxes={boxes}&function={name}")
    none => router.replace("?experiment={seed}&boxes={boxes}")
  }
}
