// Ties `Alignment.place` to `is_placed`, and shows that `is_placed` keeps chainage in order.
part of alignment

pub proof fn only_shared_markers_place(
  alignment: Alignment,
  moving: Markers,
  fixed: Markers,
  at: Millimeters,
) {
  require are_shared_markers(alignment.ties, moving, fixed)
  claim if alignment.place(at) returns placed { is_placed(at, placed, moving, fixed) }
}

pub proof fn placing_keeps_order(
  alignment: Alignment,
  moving: Markers,
  fixed: Markers,
  a: Int,
  a_to: Int,
  b: Int,
  b_to: Int,
) {
  require are_shared_markers(alignment.ties, moving, fixed)
  claim if a <= b and is_placed(a, a_to, moving, fixed) and is_placed(b, b_to, moving, fixed) {
    a_to <= b_to
  }

  ties = alignment.ties
  next = ties.find_where(tie => tie.from > a) else ties.size
  if a <= b and is_placed(a, a_to, moving, fixed) and is_placed(b, b_to, moving, fixed) {
    if next == ties.size {
      prove is_outermost(ties[next - 1].from, a, moving, fixed)
      prove is_outermost(ties[next - 1].from, b, moving, fixed)
    } else if ties[next].from <= b {
      prove a_to <= ties[next].to <= b_to
    } else if next == 0 {
      prove is_outermost(ties[0].from, a, moving, fixed)
      prove is_outermost(ties[0].from, b, moving, fixed)
    } else {
      before = ties[next - 1]
      after = ties[next]
      prove are_neighbors(before.from, after.from, moving, fixed)
      proportion_keeps_order(
        after.from - before.from,
        after.to - before.to,
        a - before.from,
        a_to - before.to,
        b - before.from,
        b_to - before.to,
      )
    }
  }
}

proof fn proportion_keeps_order(
  whole: Int,
  new_whole: Int,
  a: Int,
  new_a: Int,
  b: Int,
  new_b: Int,
) {
  require a <= b, new_whole >= 0
  require is_in_proportion(a, whole, new_a, new_whole), is_in_proportion(b, whole, new_b, new_whole)
  claim new_a <= new_b
}
