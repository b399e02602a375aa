# Notes

## Open questions
None.

## Rules that must always hold
1. Replaying a card gives exactly the lineup that I planned, in every period.
2. A child who stays on the field between periods is never sent off and brought back.
3. A plan that breaks the game's reentry limit is refused, with the child named.
   A plan within every limit isn't.
4. Following the card never takes a child over a reentry limit, the game's or a half's.
5. The card has no instruction to spare.
6. The minutes printed for a child are the minutes that the card gives that child.
7. Nothing is printed unless the league's old reader has replayed it and agrees.
8. Time on the bench never counts as time played, and listing the bench never hides a reentry.
9. A plan that has a child both on the bench and in a position in one period gets no card.
10. A plan that says how many play never gets a card with any other number of children on the field.
11. The same cells get the same card or refusal, whether commas, semicolons or tabs separate them,
    so long as a cell such as `Squad, left` is in quotes.
12. A plan that takes a child over a half's limit is refused, with the child and the half named. A plan
    within every limit isn't.
13. The lineup, minutes and reentries printed for a half are those that the league's reader finds on
    replaying the card.
14. A Names row changes only how children's names are printed. The periods, the substitutions and their
    order, and every number stay as they were.
15. A plan with `Names, full` gets exactly the output of one with no Names row, which has whole names.
16. No row of my sheet is ever lost inside another row's cell.
17. Names that differ only in their spaces or apostrophes are one child, so they never hide a reentry.
18. No child is shortened to another child's first name, or to a word of a name that has a comma.

## Other rules
- A reentry is each time that a child comes back on after having played and sat out. A substitute's
  first entry isn't one, and nor is a change of position. For the game's count, half time is a
  break like any other. A half's count looks at that half alone, so the first spell in it is free.
- Reentries limits each child over the whole game, and Half reentries in each half. Both apply.
  Reentries may be left out only if there's a Half reentries row, which needs a Half row.
- A refusal has a line for each child and each limit broken, in squad order, and for each child the
  game first and then the halves. It lists the periods of all the reentries that it counts.
- A Half row has a 1 under the first period, so one with no numbers, or with an empty first cell, is
  refused. A row of nothing but 1s makes one half, which gets its table.
- The numbers in Half and Half reentries rows may be written as `01` or `+1`, but not as `1.0`. A
  half's limit may be of any size.
- The first period of each half but the first ends with remarks that give its lineup and any bench.
  With a Half row, each half has a table of its own minutes and reentries.
- The card's wording is defined by legacy/league_cards.py.
- Every position is filled in every period, since neither instruction can change how many play.
- A name that isn't in the Squad row is refused, so that a misspelling can't hide a reentry.
- Names and headings match whatever their case, but I is the capital of i alone, even in a Turkish
  name. A name is printed as the Squad row spells it, or with `Names, first` up to its first space
  of any kind. One with a comma in it stays whole, and refusals and other messages give the whole name.
- In matching names, headings and labels, any run of spaces of any kind counts as one ordinary space,
  and `’` and `‘` count as `'`. A tab inside a cell is still refused, as a control character.
- A name, position or title with any kind of space goes in quotes wherever one with an ordinary space does.
- Children whose first names match, as names do, keep their whole names, even if one of them never
  plays. So does a child whose first name matches any whole word of another name that has a comma.
  Spaces and commas separate those words, so `Jr.` isn't `Jr`, and `Lee-Ito` isn't `Lee`.
- A name with nothing that can be seen before its first space stays whole, and no other child is
  shortened to its first word.
- A Names row has one value, `first` or `full`, in any case. Any other Names row, or a second one, is
  refused with 2, even if the plan also breaks a reentry limit.
- A character that can't be seen, such as a zero-width space or a byte-order mark, makes no
  difference to a name, a heading or a label. A cell with nothing else in it is empty.
- Rows may come in any order, and only a bench row may repeat a label. Any row that isn't Game,
  Players, Reentries, Half, Half reentries, Squad, Names, Period, Minutes or a bench row is a position,
  so a plan has no comments, and `#9` is a position's name.
- A Players row has one whole number of 1 or more. If the plan has another number of positions, it's
  refused with 2, even if it also breaks a reentry limit.
- A Period row changes no answer. It may have any number of cells, and they may be empty.
- A Game row with no title is the same as none, so another Game row may give the title.
- The separator is the first of comma, semicolon and tab that gives the plan a Squad row. One that
  makes a stray quote of something above that row, or in it, doesn't give one. A line with only
  `Squad` on it chooses no separator. It's refused for having no names, unless a later separator finds
  a Squad row above it, or makes it a row with an empty label, as a tab before it can.
- Spaces outside a cell's quotes are ignored, and so are tabs unless they separate the cells. Any other
  character there, even a no-break space, is refused.
- A cell can't hold a line break, a control character or a mark that changes the text's direction,
  even in a Period row. A line break is refused even at a cell's edge or alone in it, and before any
  other mistake in its row. Line breaks are LF, CR, VT, FF, U+0085, U+2028 and U+2029.
- A period lasts more than 0 minutes, given to at most two decimal places. Zeros beyond those are
  allowed after a point, but not after a decimal comma, so `1.000` is 1 and `1,000` is refused.
- The minutes are listed in the squad's order, including any child who never plays.
