// These tests call the real Python module.
import ./card { Card }
import ./drawn
import ./plan_file
import ./plan_file/row { Mistake }
import ./printout
import ./samples { in_halves, plan_of }

const sample: Plan = plan_of([[0, 1], [2, 0]])
const halved: Plan = in_halves(plan_of([[0, 1], [2, 1], [0, 1], [1, 2]]), second: 3)

fn true_card(plan: Plan) -> Text { printout.of(Card.write(plan)) }

fn check_altered(plan: Plan, from: Str, to: Str) { check(plan, true_card(plan).replace(from, to)) }

test "a true card passes" { check(sample, true_card(sample)) }

test "a card that can't be carried out is caught" {
  expect check_altered(sample, "REPLACE Ben", "REPLACE Dee") fails :unreadable(
    "line 8: Dee isn't on the field"
  )
}

test "a wrong child, position or time is caught" {
  expect check_altered(sample, "WITH Cy", "WITH Dee") fails :periods
  expect check_altered(sample, "SWAP", "# SWAP") fails :periods
  expect check_altered(sample, "TO 20", "TO 20.01") fails :periods
}

test "a needless trip to the bench, or a forgotten child, is caught" {
  expect check_altered(
    sample,
    "END",
    "REPLACE Ana WITH Dee\nREPLACE Dee WITH Ana\nEND",
  ) fails :tallies
  expect check_altered(sample, " Flo\n", "\n") fails :tallies
}

test "a wrong figure or name in the table of minutes is caught" {
  (from, to) = each(
    ("Ana         20", "Ana         10"),
    ("Ana         20", "Ana      20.01"),
    ("Ana         20          0", "Ana         20          1"),
    ("Ana         20          0", "Ana          0         20"),
    ("Ana         20", "Ana          2 0"),
    ("Ana         20", "Ana20"),
    ("Ben         10", "Cy          10"),
    ("Ben         10", "Benny       10"),
    ("Flo  ", "Ben 10 0\nFlo  "),
    ("Minutes  Reentries", "Reentries  Minutes"),
    ("Flo          0          0\n", ""),
    ("Flo          0          0\n", "Flo          0          0\nGus          0          0\n"),
  )

  expect check_altered(sample, from, to) fails :totals
}

test "a true card with halves passes" { check(halved, true_card(halved)) }

test "a card has to call each child by their name for the card, and not the squad's" {
  plan = Plan { ..halved, squad: halved.squad.map(name => "{name} Walsh") }
  check(plan, true_card(plan))

  in_full = true_card(Plan { ..plan, card_names: plan.squad })
  expect check(plan, in_full) fails :periods
}

test "a wrong figure, name or heading in a half's table is caught" {
  (from, to) = each(
    ("Ana          20          1", "Ana          30          1"),
    ("Ana          20          1", "Ana          20          0"),
    ("Cy           10          0", "Cy           10          1"),
    ("Ana           0          0\n", ""),
    ("Ben          30", "Benny        30"),
    ("Half 2  ", "Half 1  "),
    ("Half 2  ", "Half 21 "),
    ("Half 1  ", "Child   "),
    ("\n\nHalf 2", "\nHalf 2"),
  )

  expect check_altered(halved, from, to) fails :totals
}

test "a half's table that's missing, or one too many, is caught" {
  text = true_card(halved)
  (without_last, last) = text.cut_text("\nHalf 2  ")
  expect check(halved, without_last) fails :totals
  expect check(halved, "{text}\nHalf 3  {last else ""}") fails :totals
}

test "a wrong, missing or misplaced lineup or bench at half time is caught" {
  lineup = "  # Half 2 lineup: Ben at GK, Cy at LB\n"
  (from, to) = each(
    ("Ben at GK, Cy at LB", "Cy at GK, Ben at LB"),
    ("Ben at GK, Cy at LB", "Ben at GK"),
    ("bench: Ana, Dee", "bench: Dee"),
    ("bench: Ana, Dee", "bench: Ana, Cy, Dee"),
    ("Half 2 lineup", "Half 3 lineup"),
    (lineup, ""),
    (lineup, lineup + lineup),
  )

  expect check_altered(halved, from, to) fails :half_time

  without = true_card(halved).replace(lineup, "")
  expect check(halved, without.replace("\nPERIOD 4", lineup + "\nPERIOD 4")) fails :half_time
}

test "any name that a plan accepts reaches the reader intact" (text: Text, char: Char) {
  name =
    each(text, "a{char}b", `"`, `a "b" #c`, "a  b", "END", "WITH", "a\u{a0}b", "a\u{61c}b", "李 明")
  cell = drawn.quoted(name)
  source = "Game,{cell}\nReentries,1\nSquad,{cell},Ben,Cy\nMinutes,1,2,3\n"
    + each("", "Half,1,2,3\n")
    + each("", "Names,first\n")
    + "{cell},Cy,Ben,Cy\nST,Ben,{cell},Ben"
  plan = plan_file.parse(source) catch _ { return }
  check(plan, true_card(plan))
}

test "any two children can be told apart on a card with first names" (a: Text, b: Text) {
  first = each(a, "Sam", "END", "PERIOD", "#", `"`, "\u{200b}", "Sam\u{a0}")
  squad: List<Text> = ["{first} Lee", each(b, first, "{first} {b}", "{first}{b} Lee")]
  cells = squad.map(name => drawn.quoted(name)).join(",")
  source = "Names,first\nReentries,0\nHalf,1,2\nMinutes,1,2\nSquad,{cells}\nGK,{cells}"
  plan = plan_file.parse(source) catch _ {
    expect plan_file.parse(source.trim_prefix("Names,first")) fails Mistake { .. }
    return
  }

  check(plan, true_card(plan))
}

test "the longest game that can be read adds up exactly" {
  plan = plan_file.parse("Reentries,0\nSquad,Ana\nMinutes,92233720368547758,0.07\nGK,Ana,Ana")
  text = true_card(plan)
  expect text.ends_with("Ana    92233720368547758.07          0\n")
  check(plan, text)
}

fn count_instructions(card: Str) -> Int { card.count("REPLACE ") + card.count("SWAP ") }

test "the old writer gives the same lineups, and never a shorter card" {
  var old_total = 0, new_total = 0
  for code in 0..6 * 6 * 6 * 6 {
    after: List<Size> = [code % 6, code / 6 % 6, code / 36 % 6, code / 216]
    if Set.of(after).size < 4 { continue }

    plan = plan_of([[0, 1, 2, 3], after])
    old_card = League.write(plan.squad, planned_game(plan).periods)
    new_card = true_card(plan)
    expect League.replay(new_card).periods == League.replay(old_card).periods
    expect count_instructions(new_card) <= count_instructions(old_card)
    old_total += count_instructions(old_card)
    new_total += count_instructions(new_card)
  }

  expect new_total < old_total
}
