// A row's cells, as sorted spans that don't touch.

pub data Span { left: Int, right: Int } where left < right

pub spec fn covers(row: [Span], x: Int) -> Bool {
  any span in row { span.left <= x < span.right }
}

pub spec fn are_in_order(row: [Span]) -> Bool {
  every j in 0..row.size {
    every i in 0..j { row[i].right < row[j].left }
  }
}

// Adds a span, and joins it to any that it touches.
pub fn merge(edit row: List<Span>, added: Span) {
  proved require are_in_order(row)
  claim are_in_order(row)
  claim every x: Int {
    covers(row, x) == (covers(old row, x) or added.left <= x < added.right)
  }

  var span = added
  first = row.partition_point(other => other.right < added.left)
  end = row.partition_point(other => other.left <= added.right)
  if first < end {
    span = Span {
      left: min(added.left, row[first].left),
      right: max(added.right, row[end - 1].right),
    }

    row.remove_range(first, end)
  }

  row.insert(first, span)
}

pub spec fn Span.overlaps(self, left: Int, right: Int) -> Bool { @left < right and left < @right }

pub fn last_overlap(row: [Span], left: Int, right: Int) -> Span? {
  proved require are_in_order(row)
  claim if result is some(span) { row.has(span) and span.overlaps(left, right) }
  claim if result is none {
    every span in row { not span.overlaps(left, right) }
  }

  after = row.partition_point(span => span.left < right)
  if after == 0 or row[after - 1].right <= left { none } else { row[after - 1] }
}
