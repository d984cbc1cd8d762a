// Keeps the experiment, the boxes and the chosen function in the address, for reloads and links.
import browser
import router
import widgets/toasts
import ../rules/link { write_boxes }
import ./query
import ./results

// Browsers limit how often an address may change, and a held arrow key would pass that limit.
const pause = 200ms

task read_link {
  if router.query("function") is some(name) { results.choose(query.study.hierarchy.find(name)) }
  names_a_query = router.query("experiment") is not none or router.query("boxes") is not none
  if names_a_query and query.linked() is none {
    toasts.show("That link is damaged, so this is the first example instead.", kind: :warning)
  }
}

task keep_up {
  restart on query.settled, results.chosen

  await sleep(pause)
  update()
}

pub action copy_link() {
  skip if running

  update()
  if await Clipboard.write(window.location.href) {
    toasts.show("Link copied", kind: :success)
  } else {
    toasts.show("This browser wouldn't copy it. The address bar has the same link.", kind: :warning)
  }
}

fn update() {
  (seed, boxes) = (query.settled.seed, write_boxes(query.settled.boxes))
  match results.chosen.map(results.name_of) {
    some(name) => router.replace("?experiment={seed}&boxes={boxes}&function={name}")
    none => router.replace("?experiment={seed}&boxes={boxes}")
  }
}
