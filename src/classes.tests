// Returns the sizes of the classes. The given bins have empty ones between them.
fn joined_sizes(given: [Int]) -> List<Int> {
  var sizes = [0; bin_count]
  for at, size in given { sizes[65 * at] = size }
  joined(sizes).map(class => class.size)
}

test joined_sizes {
  [1]                => [1]
  [1, 98, 1]         => [1, 98, 1]
  [1, 99, 1]         => [101]
  [1, 1, 2, 195, 1]  => [2, 2, 196]
  [100, 1, 97, 1, 1] => [100, 98, 2]
}

// With no galaxies, even an empty class holds enough.
expect joined_sizes([]) == List.filled(bin_count, 0)
