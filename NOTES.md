# Notes

## Open questions
- **What counts as a reentry?** SPEC.md doesn't say. Here it's each time that a child comes back on
  after having played and sat out. A substitute's first entry isn't one, and nor is a change of
  position. Half time is a break like any other.
- **What is the league's limit?** SPEC.md gives no number, so each plan states it. It's one number
  for each child over the whole game. A limit for each half, or for the team, isn't supported.
- **What does the league's card look like?** SPEC.md gives only its two instructions. The wording
  around them is this project's own, and legacy/league_cards.py defines it.

## Rules that must always hold
1. Replaying a card gives exactly the lineup that I planned, in every period.
2. A child who stays on the field between periods is never sent off and brought back.
3. A plan that breaks the reentry limit is refused, with the child named. A plan within it isn't.
4. Following the card never takes a child over the reentry limit.
5. The card has no instruction to spare.
6. The minutes printed for a child are the minutes that the card gives that child.
7. Nothing is printed unless the league's old reader has replayed it and agrees.

## Other rules
- Every position is filled in every period, since neither instruction can change how many play.
- A name that isn't in the Squad row is refused, so that a misspelling can't hide a reentry.
- Names and headings match whatever their case. A name is printed as the Squad row spells it.
- Rows may come in any order, each once. Any row that isn't Game, Reentries, Squad or Minutes is a
  position, so a plan has no comments, and `#9` is a position's name.
- A cell can't hold a line break, a control character or a mark that changes the text's direction.
- A period lasts more than 0 minutes, given to at most two decimal places.
- The minutes are listed in the squad's order, including any child who never plays.
