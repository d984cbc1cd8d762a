// Keeps the experiment, the boxes, the chosen function, the slider and the pinned gene in the
// address, for reloads and links. A pasted list stays out of it.
import browser
import router
import widgets/toasts
import ../rules/link { read_boxes, write_boxes }
import ./opened { OpenedFiles }
import ./query
import ./results { Likeness, usual_likeness }
import ./tracing

// Browsers limit how often an address may change, and a held arrow key would pass that limit. So
// each change takes a turn, and it's only held back if its turn is a long way off.
const turn_length = 400ms
const head_start = 6s

var next_turn = Clock.monotonic()
var has_read_link = false

// A link to her own experiment can't be followed until she gives its files, so its parts are kept.
var awaited_link = router.with_current_query("?experiment=own")
var linked_boxes = router.query("boxes") else ""
var linked_function = router.query("function")
var linked_gene = router.query("gene")
var linked_depth = if query.experiment is :awaited { router.query("depth") } else { none }

pub live link_corrects_depth = @linked_depth != "uncorrected"

task read_link {
  if query.experiment is not :awaited { follow_and_pin() }
  if @linked_depth is some(depth) and depth != "uncorrected" {
    warn("That link's choice about depth is damaged, so the correction is ticked.")
  }

  if router.query("fold") is some(text) {
    match read_likeness(text) {
      some(percent) => results.set_likeness(percent)
      none => warn("That link's folding is damaged, so labels fold at {usual_likeness}%.")
    }
  }

  names_a_query = router.query("experiment") is not none or router.query("boxes") is not none
  if names_a_query and query.linked() is none {
    warn("That link is damaged, so this is the first example instead.")
  }

  @has_read_link = true
}

// Opens her files, and restores the rest of any link that was waiting for them.
pub fn open(take files: OpenedFiles) {
  if query.experiment is not :awaited { return query.open(files) }
  boxes = read_boxes(@linked_boxes, files.study.sampling.times.size)
  if boxes is none {
    warn("That link's boxes don't fit these files, so none is drawn.")
  }

  query.open(files, linked_boxes: boxes else [])
  follow_and_pin()
}

fn follow_and_pin() {
  if @linked_function is some(name) {
    match query.study.hierarchy.find(name) {
      some(function) => results.choose(function)
      none if query.experiment is :invented(_) =>
        warn("That link's function is damaged, so it isn't followed.")
      none => warn("That link's function isn't in these files, so it isn't followed.")
    }
  }

  if @linked_gene is some(code) { pin_linked(code) }
}

fn read_likeness(text: Str) -> Likeness? { Likeness.of(try text.to_int()) }

fn pin_linked(code: Str) {
  // A damaged link opens the first example, where another experiment's locus is a different gene.
  if query.experiment is :invented(_)
      and router.query("experiment") is some(number)
      and number.to_int() != query.seed {
    warn("That link's gene is from another experiment, so it isn't pinned.")
  } else if query.study.background.find_where(gene => gene.code == code) is some(id) {
    tracing.pin(id)
  } else if query.study.silent.any(gene => gene.code == code) {
    warn("That link's gene, {code}, is silent, so it has no curve and isn't pinned.")
  } else {
    warn("That link's gene is unknown, so it isn't pinned.")
  }
}

task keep_up {
  run while @has_read_link
  restart on query.settled, results.chosen, results.likeness, tracing.pinned

  delay = @next_turn - Clock.monotonic() - head_start
  if delay > 0s { await sleep(delay) }
  @next_turn = max(@next_turn, Clock.monotonic()) + turn_length
  update()
}

pub action copy_link() {
  skip if running

  update()
  if await Clipboard.write(window.location.href) {
    toasts.show("Link copied", kind: :success)
  } else {
    warn("This browser wouldn't copy it. The address bar has the same link.")
  }

  if query.list is not none {
    warn("The link leaves the list out, so it opens as if there were none.")
  }

  if has_her_boxes() {
    warn(
      "The link has the boxes, which can give away a gene's levels, as they do after "
        + "“Select genes that respond like this”."
    )
  }
}

fn has_her_boxes() -> Bool {
  match query.experiment {
    :invented(_) => false
    :own(_) => not query.settled.boxes.is_empty()
    :awaited => not @linked_boxes.is_empty()
  }
}

fn warn(message: Str) { toasts.show(message, kind: :warning) }

fn update() {
  if query.experiment is :awaited { return router.replace(@awaited_link) }
  var link: Href = "?experiment={query.short_name}&boxes={write_boxes(query.settled.boxes)}"
  if query.experiment is :own(number) and not opened.files[number].corrects_depth {
    link = "{link}&depth=uncorrected"
  }

  if results.chosen is some(function) { link = "{link}&function={results.name_of(function)}" }
  if results.likeness != usual_likeness { link = "{link}&fold={results.likeness}" }
  if tracing.pinned is some(id) { link = "{link}&gene={query.study.background[id].code}" }
  router.replace(link)
}
