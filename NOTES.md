# Notes

## Open questions
- **Should `Off 1` be the bench?** By the rule for labels it is. So a coach who writes `Def 1` and
  `Off 1` for defense and offense gets a card without the attackers, who have 0 minutes, and no
  warning. `Off` with a number could be refused as unclear.
- **Should a plan have to say how many play?** Any unknown label makes a position, with no warning.
  So a row called `Bench:`, `Sub A` or `Absent` counts as time played and can hide a reentry, and so
  can `Period,1,2,3` if the squad goes by shirt numbers. A file that has lost its last row gets a
  card for a smaller team. A row such as `Players,7` would catch these, and `Off 1` too.
- **Should more kinds of CSV be read?** Semicolons, tabs, lines that end in a lone CR, a space outside
  a cell's quotes and a `Game` row with no title are all refused. With semicolons the message is only
  that the plan has no Reentries row.
- **Should Turkish capitals match?** `IŞIK` isn't taken for `Işık`, nor `ALİ` for `Ali`, so such a
  plan is refused. Treating every i alike would accept it, but would make one name of `Sıla` and `Sila`.

## Rules that must always hold
1. Replaying a card gives exactly the lineup that I planned, in every period.
2. A child who stays on the field between periods is never sent off and brought back.
3. A plan that breaks the reentry limit is refused, with the child named. A plan within it isn't.
4. Following the card never takes a child over the reentry limit.
5. The card has no instruction to spare.
6. The minutes printed for a child are the minutes that the card gives that child.
7. Nothing is printed unless the league's old reader has replayed it and agrees.
8. Time on the bench never counts as time played, and listing the bench never hides a reentry.
9. A plan that has a child both on the bench and in a position in one period gets no card.

## Other rules
- A reentry is each time that a child comes back on after having played and sat out. A substitute's
  first entry isn't one, and nor is a change of position. Half time is a break like any other.
- The limit that a plan states is one number for each child over the whole game.
- The card's wording is defined by legacy/league_cards.py.
- Every position is filled in every period, since neither instruction can change how many play.
- A name that isn't in the Squad row is refused, so that a misspelling can't hide a reentry.
- Names and headings match whatever their case, but I is the capital of i alone, even in a Turkish
  name. A name is printed as the Squad row spells it.
- A character that can't be seen, such as a zero-width space or a byte-order mark, makes no
  difference to a name, a heading or a label. A cell with nothing else in it is empty.
- Rows may come in any order, and only a bench row may repeat a label. Any row that isn't Game,
  Reentries, Squad, Minutes or a bench row is a position, so a plan has no comments, and `#9` is a
  position's name.
- Any kind of space counts as one in a bench row's label, such as a no-break space.
- A cell can't hold a line break, a control character or a mark that changes the text's direction.
- A period lasts more than 0 minutes, given to at most two decimal places.
- The minutes are listed in the squad's order, including any child who never plays.
