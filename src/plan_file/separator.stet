// Whether commas, semicolons or tabs separate a file's cells. The Squad row shows which.
import csv
import ./row { Heading, Mistake, Row, missing_row }
import ./spelling { is_blank, key_of }

// In the order in which they're tried.
const separators: List<csv.Separator> = [',', ';', '\t']

// What's found in the file when it's split at one separator, as far as its Squad row.
pub type Finding =
  | squad
  | nameless_squad(line: Size, cells: List<Text>)  // As they were typed, with the label first.
  | no_squad_row
  | unreadable(csv.ParseError)

pub data Attempt { separator: csv.Separator, finding: Finding }

// Returns the first separator that follows a Squad label, or else the likeliest.
pub fn choose_separator(text: Str) -> Attempt {
  var misses = List<Attempt>()
  for separator in separators {
    attempt = Attempt { separator, finding: find_squad_row(text, separator) }

    // A label with no separator after it doesn't show which one is the file's own.
    if attempt.finding is :squad | :nameless_squad(_, [_, _, ..]) { return attempt }
    misses.push(attempt)
  }

  likeliest(misses)
}

// None of these gives the squad a name, so this only decides which mistake is reported.
fn likeliest(misses: [Attempt]) -> Attempt {
  proved require not misses.is_empty()

  var best = misses[0]
  for miss in misses[1..] {
    if is_likelier(miss.finding, best.finding) { best = miss }
  }

  best
}

// Whether a later separator's finding is to be believed over an earlier one's.
fn is_likelier(later: Finding, earlier: Finding) -> Bool {
  // Of two that can read the file, the later wins. That's for the sake of the tab, which comes last
  // and which the others take for a space. To them a tab and `Squad` is a Squad row, but it's a row
  // with an empty label, just as `,Squad` is.
  :unreadable(error) = later else return true

  // A stray quote or a lone CR may be hiding the Squad row. The separator that gets furthest is
  // likeliest to be the file's own.
  earlier is :unreadable(earlier_error) and error.line > earlier_error.line
}

// This leaves the checks of other rows for later, so that their mistakes can't change the
// separator.
fn find_squad_row(text: Str, separator: csv.Separator) -> Finding {
  strict = as_strict_csv(text, separator)
  var reader = csv.reader(strict, separator)
  loop {
    has_row = reader.next() catch e { return :unreadable(e) }
    if not has_row { return :no_squad_row }

    [label, ..] = reader.row else continue
    if key_of(label) != Heading.squad.key { continue }
    if reader.row[1..].all(is_blank) { return :nameless_squad(reader.line, reader.row) }
    return :squad
  }
}

// These mistakes come before any other, since without the squad's names the separator is a guess.
pub fn check_squad_found(finding: Finding) {
  match finding {
    :squad => {}
    :unreadable(e) => fail csv_mistake(e)
    :no_squad_row => fail missing_row(:squad)
    :nameless_squad(line, cells) => {
      _ = Row.read(line, cells)  // As in any row, a line break is reported first.
      fail Mistake { line, message: "the squad has no names" }
    }
  }
}

pub fn as_strict_csv(text: Str, separator: csv.Separator) -> Text {
  csv.repair(text, separator, csv.Leniency { trim_around_quotes: true })
}

pub fn csv_mistake(e: csv.ParseError) -> Mistake {
  Mistake { line: e.line, message: "{e.kind.message()}" }
}
