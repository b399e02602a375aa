// Small plans as text, for the tests of the plan reader.
import ../drawn
import ../plan_file { parse }

pub const sample = """
  Game,Otters v Herons
  Reentries,1
  Squad,Ana,Ben,Zoë
  Minutes,10,12.5
  GK,Ana,Ben
  ST,Ben,Zoë
  """

// A game of five periods, in which `rows` begin on line 1.
pub fn five_periods(rows: Str) -> Text {
  "{rows}\nReentries,1\nSquad,Ana\nMinutes,5,5,5,5,5\nGK,Ana,Ana,Ana,Ana,Ana"
}

// What's reported for the sample once it has this change.
pub fn mistake_after(from: Str, to: Str) -> Text { mistake_in(sample.replace(from, to)) }

// The mistake's line, if it has one, and its message. A good plan gives "accepted".
pub fn mistake_in(text: Str) -> Text {
  _ = parse(text) catch mistake {
    expect not mistake.message.is_empty()
    return if mistake.line is some(line) { "{line}: {mistake.message}" } else { mistake.message }
  }

  "accepted"
}

// This squad's card names, in a plan whose first line is `row`.
pub fn card_names_of(squad: [Text], row: Str = "Names,first") -> List<Text> {
  cells = squad.map(name => drawn.quoted(name))
  parse("{row}\nReentries,0\nSquad,{cells.join(",")}\nMinutes,10\nGK,{cells[0]}").card_names
}
