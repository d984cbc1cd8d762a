// The ids of a list's items are their positions: 0, 1, 2 and so on.
pub fn ids_below(count: Size) -> List<Size> {
  claim result.size == count and every i, id in result { id == i }

  List.filled_by(count, id => id)
}
