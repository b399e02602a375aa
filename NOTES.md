# Notes

## Open questions
- **Should a label such as `Squad, left` decide the separator?** The separator is the first that gives
  a Squad row. So in a file with semicolons or tabs, a position called `Squad, left`, without quotes,
  makes it a file with commas, and the plan is refused with 2. With commas the same cells get a card.
  So it is with tabs, if the squad's first name begins with a comma or a semicolon. That's an exception
  to rule 11, and asking for a Minutes row too would narrow it.

## Rules that must always hold
1. Replaying a card gives exactly the lineup that I planned, in every period.
2. A child who stays on the field between periods is never sent off and brought back.
3. A plan that breaks the reentry limit is refused, with the child named. A plan within it isn't.
4. Following the card never takes a child over the reentry limit.
5. The card has no instruction to spare.
6. The minutes printed for a child are the minutes that the card gives that child.
7. Nothing is printed unless the league's old reader has replayed it and agrees.
8. Time on the bench never counts as time played, and listing the bench never hides a reentry.
9. A plan that has a child both on the bench and in a position in one period gets no card.
10. A plan that says how many play never gets a card with any other number of children on the field.
11. The same cells get the same card or refusal, whether commas, semicolons or tabs separate them.

## Other rules
- A reentry is each time that a child comes back on after having played and sat out. A substitute's
  first entry isn't one, and nor is a change of position. Half time is a break like any other.
- The limit that a plan states is one number for each child over the whole game.
- The card's wording is defined by legacy/league_cards.py.
- Every position is filled in every period, since neither instruction can change how many play.
- A name that isn't in the Squad row is refused, so that a misspelling can't hide a reentry.
- Names and headings match whatever their case, but I is the capital of i alone, even in a Turkish
  name. A name is printed as the Squad row spells it.
- A character that can't be seen, such as a zero-width space or a byte-order mark, makes no
  difference to a name, a heading or a label. A cell with nothing else in it is empty.
- Rows may come in any order, and only a bench row may repeat a label. Any row that isn't Game,
  Players, Reentries, Squad, Period, Minutes or a bench row is a position, so a plan has no comments,
  and `#9` is a position's name.
- A Players row has one whole number of 1 or more. If the plan has another number of positions, it's
  refused with 2, even if it also breaks the reentry limit.
- A Period row changes no answer. It may have any number of cells, and they may be empty.
- A Game row with no title is the same as none, so another Game row may give the title.
- The separator is the first of comma, semicolon and tab that gives the plan a Squad row. One that
  makes a stray quote of something above that row, or in it, doesn't give one.
- Spaces outside a cell's quotes are ignored, and so are tabs unless they separate the cells. Any other
  character there, even a no-break space, is refused.
- Any kind of space counts as one in a bench row's label, such as a no-break space.
- A cell can't hold a line break, a control character or a mark that changes the text's direction,
  even in a Period row, where a quote that's left open could otherwise swallow a position.
- A period lasts more than 0 minutes, given to at most two decimal places. Zeros beyond those are
  allowed after a point, but not after a decimal comma, so `1.000` is 1 and `1,000` is refused.
- The minutes are listed in the squad's order, including any child who never plays.
