// Finds what a list has twice, so that a refusal can name it.

// The index of the first key that equals an earlier one.
pub fn first(keys: [Text]) -> Size? {
  claim every later in 0..(result else keys.size) {
    every earlier in 0..later { keys[earlier] != keys[later] }
  }

  claim if result is some(index) { index < keys.size and keys[..index].has(keys[index]) }

  var seen = Set<Text>()
  for index, key in keys {
    if not seen.add(key) { return index }
  }

  none
}
