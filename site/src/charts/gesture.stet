// What a drag or a key does to the boxes.
import ../rules/boxes { TimeBox }
import ../rules/gene { Level, max_level }
import ../rules/samples { Time, TimeCount }
import ./scale { Spot, level_step }

pub table Handle | moves_first: Bool | moves_last: Bool | moves_low: Bool | moves_high: Bool {
  top            | false             | false            | false           | true
  bottom         | false             | false            | true            | false
  left           | true              | false            | false           | false
  right          | false             | true             | false           | false
  top_left       | true              | false            | false           | true
  top_right      | false             | true             | false           | true
  bottom_left    | true              | false            | true            | false
  bottom_right   | false             | true             | true            | false
}

pub type Grip = new_box | whole(index: Size) | handle(index: Size, handle: Handle)

spec fn Grip.holds(self, at: Int) -> Bool {
  match self {
    :new_box => false
    :whole(index) | :handle(index, _) => index == at
  }
}

spec fn is_same_size(a: TimeBox, b: TimeBox) -> Bool {
  a.last - a.first == b.last - b.first and a.high - a.low == b.high - b.low
}

// Whether each edge that the handle doesn't hold is still an edge, perhaps on the other side.
spec fn Handle.leaves_other_edges(self, before: TimeBox, after: TimeBox) -> Bool {
  (@moves_first or before.first == after.first or before.first == after.last)
    and (@moves_last or before.last == after.first or before.last == after.last)
    and (@moves_low or before.low == after.low or before.low == after.high)
    and (@moves_high or before.high == after.low or before.high == after.high)
}

pub data Drag { grip: Grip, from: Spot, to: Spot }

// Returns the boxes as they'd be if the drag ended here.
pub fn Drag.applied_to(self, boxes: [TimeBox], time_count: TimeCount) -> List<TimeBox> {
  // A drag changes only the box that's held, and never how a curve has to meet a box.
  claim result.size == boxes.size + Int(@grip is :new_box)
  claim every at, box in boxes {
    result[at].fit == box.fit and (@grip.holds(at) or result[at] == box)
  }

  claim if @grip is :whole(index) { is_same_size(result[index], boxes[index]) }
  claim if @grip is :handle(index, handle) {
    handle.leaves_other_edges(boxes[index], result[index])
  }

  last_time = time_count - 1
  times = ((@to.x - @from.x) * F64(time_count)).round().to_int_clamped(-last_time, last_time)
  levels = @from.levels_up_to(@to)
  var next = boxes.list()
  match @grip {
    :new_box => next.push(spanning(@from, @to, time_count))
    :whole(index) => next[index] = moved(boxes[index], times, levels, last_time)
    :handle(index, handle) => next[index] = resized(boxes[index], handle, times, levels, last_time)
  }

  next
}

fn spanning(from: Spot, to: Spot, time_count: TimeCount) -> TimeBox {
  between(
    (from.nearest_time(time_count), to.nearest_time(time_count)),
    (from.nearest_level(), to.nearest_level()),
  )
}

// A box that's pushed against an edge of the chart stops there.
pub fn moved(box: TimeBox, times: Int, levels: Int, last_time: Time) -> TimeBox {
  require box.last <= last_time
  claim result.last - result.first == box.last - box.first
  claim result.high - result.low == box.high - box.low
  claim result.fit == box.fit
  claim if box.first + times >= 0 and box.last + times <= last_time {
    result.first == box.first + times
  }

  claim if box.low + levels >= -max_level and box.high + levels <= max_level {
    result.low == box.low + levels
  }

  claim if box.first + times < 0 { result.first == 0 }
  claim if box.last + times > last_time { result.last == last_time }
  claim if box.low + levels < -max_level { result.low == -max_level }
  claim if box.high + levels > max_level { result.high == max_level }

  across = times.clamp(-box.first, last_time - box.last)
  up = levels.clamp(-max_level - box.low, max_level - box.high)
  TimeBox {
    ..box,
    first: box.first + across,
    last: box.last + across,
    low: box.low + up,
    high: box.high + up,
  }
}

// An edge that's pulled past the opposite one turns the box inside out.
pub fn resized(box: TimeBox, handle: Handle, times: Int, levels: Int, last_time: Time) -> TimeBox {
  first = if handle.moves_first { (box.first + times).clamp(0, last_time) } else { box.first }
  last = if handle.moves_last { (box.last + times).clamp(0, last_time) } else { box.last }
  low = if handle.moves_low { (box.low + levels).clamp(-max_level, max_level) } else { box.low }
  high = if handle.moves_high { (box.high + levels).clamp(-max_level, max_level) } else { box.high }
  TimeBox { ..between((first, last), (low, high)), fit: box.fit }
}

// An arrow moves a box by one step. With Shift, it moves just the top or the right edge.
pub fn nudged(box: TimeBox, key: Str, is_resizing: Bool, last_time: Time) -> TimeBox? {
  (times, levels) = match key {
    "ArrowLeft" => (-1, 0)
    "ArrowRight" => (1, 0)
    "ArrowUp" => (0, level_step)
    "ArrowDown" => (0, -level_step)
    else => return none
  }

  if not is_resizing { return moved(box, times, levels, last_time) }
  resized(
    box,
    :top_right,
    max(times, box.first - box.last),
    max(levels, box.low - box.high),
    last_time,
  )
}

fn between(times: (Time, Time), levels: (Level, Level)) -> TimeBox {
  TimeBox {
    first: min(times.0, times.1),
    last: max(times.0, times.1),
    low: min(levels.0, levels.1),
    high: max(levels.0, levels.1),
  }
}
