// The ids of a list's items are their positions: 0, 1, 2 and so on.
pub fn ids_below(count: Size) -> List<Size> {
  claim result.size == count and every i, id in result { id == i }

  List.filled_by(count, id => id)
}

// Ids that don't repeat can be counted by asking about each possible id in turn.
pub proof fn list_is_counted_by_id(ids: [Size], count: Size) {
  require ids.all_distinct(id => id), every id in ids { id < count }
  claim ids.size == range_list(0, count).count(id => ids.has(id))

  spec found = range_list(0, count).filter(id => ids.has(id))
  prove every id in ids { range_list(0, count)[id] == id }

  // Neither list repeats an id, and each has all of the other's, so neither is longer.
  pigeonhole(ids, id => Int(id), found)
  pigeonhole(found, id => Size(id), ids)
}

pub proof fn set_is_counted_by_id(ids: Set<Size>, count: Size) {
  require every id in ids { id < count }
  claim ids.size == range_list(0, count).count(id => ids.has(id))

  list_is_counted_by_id(ids.keys(), count)
  count_same(range_list(0, count), id => ids.has(id), id => ids.keys().has(id))
}
