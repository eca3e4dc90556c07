// Splits a list into runs of neighbors. `continues` is given each item and the one after it.
pub fn gather<T: Copy + Equal>(items: [T], continues: fn(T, T) -> Bool) -> List<List<T>> {
  // No item is lost, doubled or moved.
  claim result.flat_map(run => run) == items
  claim every run in result { run.size > 0 }

  var runs = List<List<T>>(), start = 0
  for at, item in items {
    invariant start <= at and runs.flat_map(run => run) == items[..start]

    if at + 1 == items.size or not continues(item, items[at + 1]) {
      runs.push(copy items[start..at + 1])
      start = at + 1
    }
  }

  runs
}

expect gather([1, 2, 4, 6, 7], (a, b) => b == a + 1) == [[1, 2], [4], [6, 7]]
