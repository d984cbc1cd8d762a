// Sets of boxes to start from.
import ../rules/boxes { TimeBox }

pub table StartingPoint | label: Str {
  deep_drought          | "Rises in deep drought"
  early_alarm           | "Early alarm"
  shuts_down            | "Shuts down"
  bounces_back          | "Pauses, then overshoots"
  rewatering_burst      | "Bursts on rewatering"
  remembers             | "Stays up afterward"
}

pub fn StartingPoint.boxes(self) -> List<TimeBox> {
  match self {
    :deep_drought => [box(4, 6, 250, 560), box(10, 11, -70, 70)]
    :early_alarm => [box(1, 2, 150, 400)]
    :shuts_down => [box(5, 7, -540, -280)]
    :bounces_back => [box(2, 3, -330, -120), box(9, 10, 90, 280)]
    :rewatering_burst => [box(5, 6, -90, 60), box(7, 8, 190, 520)]
    :remembers => [box(5, 6, 120, 380), box(10, 11, 140, 380)]
  }
}

fn box(first: Int, last: Int, low: Int, high: Int) -> TimeBox { TimeBox { first, last, low, high } }
