// The Squad row, and finding in it the children whom other rows name.
import ../lineup { Child }
import ./row { Row }
import ./spelling { key_of }

// Returns each child by their name's key.
pub fn index_squad(row: Row) -> Map<Text, Child> {
  claim if succeeds { row.values.all_distinct(name => key_of(name)) }
  claim if succeeds { is_index(result, row.values) }

  var children = Map<Text, Child>()
  for child, name in row.values {
    key = key_of(name)
    if children.has(key) { fail row.mistake("{name} is in the squad twice") }
    children[key] = child
  }

  children
}

pub spec fn is_index(children: Map<Text, Child>, squad: [Text]) -> Bool {
  every key, child in children { child < squad.size and key_of(squad[child]) == key }
}

pub fn read_child(row: Row, name: Str, children: Map<Text, Child>) -> Child {
  children.get(key_of(name)) else fail row.mistake("{name} isn't in the squad")
}
