// The one gene whose curve is picked out: the one under the pointer, or else the pinned one.
import ./query { Experiment }
import ./selection
import ./showing

// An id only means something in its own experiment.
data GeneIn { experiment: Experiment, id: Size }

var last_pointed: GeneIn? = none
var last_pinned: GeneIn? = none

pub live pinned = id_here(@last_pinned, showing.experiment)

pub live pointed = if selection.drag is none {
  id_here(@last_pointed, showing.experiment)
} else {
  none
}

pub live traced: Size? = @pointed else @pinned

pub fn point_at(id: Size?) {
  @last_pointed = id.map(it => GeneIn { experiment: showing.experiment, id: it })
}

pub fn pin(id: Size?) {
  @last_pinned = id.map(it => GeneIn { experiment: showing.experiment, id: it })
}

// A click pins the gene that's named, though it may land a pixel away, where there's another. A
// finger names none, so it gets the one where it lands.
pub fn pin_clicked(landed_on: Size?) {
  pin(if @pointed is none { landed_on } else { @pointed })
}

fn id_here(gene: GeneIn?, experiment: Experiment) -> Size? {
  if gene?.experiment == experiment { gene?.id } else { none }
}
