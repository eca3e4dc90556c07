// Splits a list into runs of neighbors. `continues` is given each item and the one after it.
pub fn gather<T: Copy + Equal>(items: [T], continues: fn(T, T) -> Bool) -> List<List<T>> {
  // No item is lost, doubled or moved.
  claim result.flat_map(run => run) == items
  claim every run in result { run.size > 0 }

  // The list is split just where an item doesn't continue the one before.
  claim every run in result {
    every at in 1..run.size { continues(run[at - 1], run[at]) }
  }

  claim every at in 1..result.size {
    not continues(result[at - 1][result[at - 1].size - 1], result[at][0])
  }

  var runs = List<List<T>>(), start = 0
  for at, item in items {
    invariant start <= at and runs.flat_map(run => run) == items[..start]
    invariant every next in start + 1..=at {
      next < items.size and continues(items[next - 1], items[next])
    }

    invariant if runs.last() is some(run) and start < items.size {
      not continues(run[run.size - 1], items[start])
    }

    if at + 1 == items.size or not continues(item, items[at + 1]) {
      runs.push(copy items[start..at + 1])
      start = at + 1
    }
  }

  runs
}

expect gather([1, 2, 4, 6, 7], (a, b) => b == a + 1) == [[1, 2], [4], [6, 7]]
