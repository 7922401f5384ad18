// Finds what a list has twice, both to refuse it and so that the refusal can name it.
import unicode

// The index of the first key that equals an earlier one.
pub fn first<K: Key + Copy>(keys: [K]) -> Size? {
  claim every later in 0..(result else keys.size) {
    every earlier in 0..later { keys[earlier] != keys[later] }
  }

  claim if result is some(index) { index < keys.size and keys[..index].has(keys[index]) }

  var seen = Set<K>()
  for index, key in keys {
    if not seen.add(key) { return index }
  }

  none
}

// The same for names, which match whatever their case and the spaces at their ends.
pub fn first_name(names: [Text]) -> Size? { first(names.map(name => unicode.name_key(name))) }
