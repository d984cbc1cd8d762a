// The experiment that's showing.
import ../invented/design { invented_sampling }
import ../invented/experiment { Seed, invent }
import ../rules/samples { TimeCount }
import ../rules/study { Study }
import ./history
import ./opened

pub live experiment = history.settled.experiment

// This is the invented experiment that's showing, or else the last that was.
pub live seed: Seed = history.current.last_invented.seed

// This is what the address and the downloads call the experiment.
pub live short_name = if @experiment is :invented(number) { "{number}" } else { "own" }

pub live study = match @experiment {
  :invented(number) => invent(number)
  :own(number) => opened.files[number].study
  :awaited => Study.empty(invented_sampling)
}

pub live sampling = @study.sampling
pub live time_count: TimeCount = @sampling.times.size
