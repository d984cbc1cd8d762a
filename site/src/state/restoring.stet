// Restores the rest of what a link holds, once its experiment is showing, and warns of any part
// that can't be used. A link to her own experiment has to wait until she gives its files.
import widgets/toasts
import ../rules/folding { usual_likeness }
import ./arrival
import ./opened { OpenedFiles }
import ./query
import ./results
import ./showing
import ./steps
import ./tracing

// Until this is true, writing the address would lose parts of the link.
pub var has_started = false

task restore_link {
  link = arrival.link
  if not link.is_own() { follow_and_pin() }
  if link.corrects_depth() is none {
    warn("That link's choice about depth is damaged, so the correction is ticked.")
  }

  match link.likeness() {
    some(percent) => results.set_likeness(percent)
    none => warn("That link's folding is damaged, so labels fold at {usual_likeness}%.")
  }

  names_a_query = link.experiment is not none or link.boxes is not none
  if names_a_query and query.asked_by(link) is none {
    warn("That link is damaged, so this is the first example instead.")
  }

  @has_started = true
}

// Opens the files that the link was waiting for.
pub fn resume_with(take files: OpenedFiles) {
  boxes = arrival.link.boxes_within(files.study.sampling.times.size)
  if boxes is none {
    warn("That link's boxes don't fit these files, so none is drawn.")
  }

  steps.open_her_files(files, boxes else [])
  follow_and_pin()
}

fn follow_and_pin() {
  if arrival.link.function is some(name) { follow(name) }
  if arrival.link.gene is some(locus) { pin(locus) }
}

fn follow(name: Str) {
  match showing.study.hierarchy.find(name) {
    some(function) => results.choose(function)
    none if arrival.link.is_own() =>
      warn("That link's function isn't in these files, so it isn't followed.")
    none => warn("That link's function is damaged, so it isn't followed.")
  }
}

fn pin(locus: Str) {
  // A damaged link opens the first example, where another experiment's locus is a different gene.
  link = arrival.link
  if showing.experiment is :invented(seed) and link.experiment is not none and link.seed() != seed {
    warn("That link's gene is from another experiment, so it isn't pinned.")
  } else if showing.study.background.find_where(gene => gene.locus == locus) is some(id) {
    tracing.pin(id)
  } else if showing.study.silent.any(gene => gene.locus == locus) {
    warn("That link's gene, {locus}, is silent, so it has no curve and isn't pinned.")
  } else {
    warn("That link's gene is unknown, so it isn't pinned.")
  }
}

pub fn warn(message: Str) { toasts.show(message, kind: :warning) }
