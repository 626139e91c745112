// Values that come in threes, with one for each of a cell's axes.

pub fn map_axes<T, R>(items: [T; 3], convert: fn(T) -> R) -> [R; 3] {
  [convert(items[0]), convert(items[1]), convert(items[2])]
}
