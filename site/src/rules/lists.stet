pub fn has_no_repeats<T: Equal>(items: [T]) -> Bool {
  claim result == every later in 0..items.size {
    every earlier in 0..later { items[earlier] != items[later] }
  }

  for at, item in items {
    if items[..at].has(item) { return false }
  }

  true
}
