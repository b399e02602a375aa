// The Names row, which decides each child's *card name*. That's their whole name, as the Squad row
// spells it, or with `Names, first` their *first name*, unless another child *answers to* that too.
import unicode
import ./sheet { Sheet }
import ./spelling { is_blank, key_of }

pub fn read_card_names(sheet: Sheet, squad: [Text]) -> List<Text> {
  row = sheet.find(:names) else return squad
  word = row.only_value()
  if unicode.equals_no_case(word, "full") { return squad }
  if unicode.equals_no_case(word, "first") { return shortened(squad) }
  fail row.mistake("expected \"first\" or \"full\", but found {word}")
}

// A child keeps their whole name if another would answer to their first name. Otherwise neither the
// league's reader nor anyone on the touchline could tell which of them is meant.
fn shortened(squad: [Text]) -> List<Text> {
  claim never panics
  claim are_shortened(result, squad)
  claim if squad.all_distinct(name => key_of(name)) { result.all_distinct(name => name) }

  // The wrong child can't go on because a name was shortened.
  claim every child, card_name in result {
    card_name == squad[child]
      or every other, name in squad { other == child or not answers_to(name, key_of(card_name)) }
  }

  shared = shared_keys(squad)
  var card_names = List<Text>()
  for child, name in squad {
    invariant card_names.size == child and every done, card_name in card_names {
      card_name == if has_namesake(squad, done) { squad[done] } else { first_name(squad[done]) }
    }

    first = first_name(name)
    is_taken = shared.has(key_of(first))
    prove answers_to(name, key_of(first))
    prove is_taken == has_namesake(squad, child)
    card_names.push(if is_taken { name } else { first })
  }

  card_names
}

// Each child has their first name, unless another child would answer to it too.
pub spec fn are_shortened(card_names: [Text], squad: [Text]) -> Bool {
  card_names.size == squad.size and every child, name in squad {
    card_names[child] == if has_namesake(squad, child) { name } else { first_name(name) }
  }
}

spec fn has_namesake(squad: [Text], child: Int) -> Bool {
  squad.get(child) is some(own)
    and any other, name in squad { other != child and answers_to(name, key_of(first_name(own))) }
}

// A name that stays whole still has a first word, and with a comma any word may be the first name.
spec fn answers_to(name: Str, key: Text) -> Bool {
  key_of(first_name(name)) == key
    or (first_name(name) == name and word_keys(name).first() == key)
    or (name.has(',') and word_keys(name).has(key))
}

// The keys that several children answer to.
fn shared_keys(squad: [Text]) -> Set<Text> {
  claim never panics
  claim every key: Text { result.has(key) == is_shared(squad, squad.size, key) }

  var seen = Set<Text>(), shared = Set<Text>()
  for child, name in squad {
    invariant every key: Text {
      seen.has(key) == any earlier in 0..child { answers_to(squad[earlier], key) }
    }

    invariant every key: Text { shared.has(key) == is_shared(squad, child, key) }

    keys = keys_answered_to(name)
    shared.extend(keys.filter(key => seen.has(key)))
    seen.extend(keys)
  }

  shared
}

spec fn is_shared(squad: [Text], count: Int, key: Text) -> Bool {
  any child, name in squad {
    child < count
      and answers_to(name, key)
      and any earlier in 0..child { answers_to(squad[earlier], key) }
  }
}

// The keys of all that a child of this name answers to.
fn keys_answered_to(name: Str) -> List<Text> {
  claim every key: Text { result.has(key) == answers_to(name, key) }

  first = first_name(name)
  if first != name { return [key_of(first)] }

  // With a comma, any word may be the first name.
  words = word_keys(name)
  if name.has(',') { return [key_of(name)] + words }

  // The name is one word, or has nothing to see before its first space. In that case it stays
  // whole, but the child still answers to the first word that can be seen.
  [key_of(name)] + words.first_items(1)
}

// A name stays whole if it has a comma, since it may begin with the surname, as "Reyes, Eli" does.
// It also stays whole if there's nothing to see before its first space, as when it's pasted with a
// zero-width space in front, since the card would then show no name at all.
fn first_name(name: Str) -> Text {
  claim never panics
  claim result == name or result == first_word(name)
  claim result == name or first_word(result) == result
  claim (result == name)
    == (name.has(',') or first_word(name) == name or is_blank(first_word(name)))

  first = first_word(name)
  if name.has(',') or is_blank(first) { name } else { first }
}

// All that comes before the first space of any kind.
fn first_word(name: Str) -> Text {
  claim never panics
  claim terminates
  claim result.char_list().is_prefix_of(name.char_list())
  claim result.char_list().all(char => not char.is_space())
  claim name.char_list().get(result.char_list().size)?.is_space() != false
  claim (result == name) == name.char_list().all(char => not char.is_space())

  var word = ""
  for char in name.chars {
    invariant word.bytes + _rest.bytes == name.bytes
    invariant word.char_list() + _rest.char_list() == name.char_list()

    if char.is_space() { break }
    word.push_char(char)
  }

  word
}

// Spaces and commas separate the words.
fn word_keys(name: Str) -> List<Text> { key_of(name).replace(",", " ").words().map(word => word) }
