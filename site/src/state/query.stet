// The experiment, and the boxes that she has drawn on it.
import ../invented/experiment { Seed, invent }
import ../rules/boxes { TimeBox, select }
import ../rules/questions { Question }

pub var seed: Seed = 1
pub var boxes: List<TimeBox> = Question.deep_drought.boxes()

pub live study = invent(@seed)
pub live selected = select(@study.curves, @boxes)

pub fn set_boxes(take next: List<TimeBox>) { @boxes = next }
