# Notes

## Rules that must always hold
1. Replaying a card gives exactly the lineup that I planned, in every period.
2. A child who stays on the field between periods is never sent off and brought back.
3. No card takes a child over a reentry limit, the game's or a half's. A plan that would is refused,
   with the child and any half named. A plan within every limit isn't.
4. The card has no instruction to spare.
5. Nothing is printed unless the league's old reader has replayed it and agrees. The minutes, reentries
   and lineups that are printed, for the game and for each half, are those that the card gives.
6. Time on the bench never counts as time played, and listing the bench never hides a reentry. A plan
   that has a child both on the bench and in a position in one period gets no card.
7. A plan that says how many play never gets a card with any other number of children on the field.
8. The same cells get the same card or refusal, whether commas, semicolons or tabs separate them,
   so long as a cell such as `Squad, left` is in quotes.
9. No row of my sheet is ever lost inside another row's cell.
10. Names that differ only in their spaces or apostrophes are one child, so they never hide a reentry.
11. A Names row changes only how children's names are printed, and never a period, a substitution,
    their order or a number.
12. No child is shortened to another child's first name, or to a word of a name that has a comma.

## Other rules
These are the ones that neither SPEC.md nor README.md gives.

### The file
- A separator that makes a stray quote of something in the Squad row, or above it, doesn't give the plan
  a Squad row.
- A line with only `Squad` on it chooses no separator. It's refused for having no names, unless a later
  separator finds a Squad row above it, or makes it a row with an empty label, as a tab before it can.
- Spaces outside a cell's quotes are ignored, and so are tabs unless they separate the cells. Any other
  character there, even a no-break space, is refused.
- A cell can't hold a control character, such as a tab, or a mark that changes the text's direction,
  even in a Period row.
- Line breaks are LF, CR, VT, FF, U+0085, U+2028 and U+2029. One in a cell is reported before any other
  mistake in its row.
- A character that can't be seen, such as a zero-width space or a byte-order mark, makes no
  difference to a name, a heading or a label. A cell with nothing else in it is empty.

### The rows
- Only a bench row may repeat a label.
- A plan has no comments, so `#9` is a position's name.
- A Game row with no title is the same as none, so another Game row may give the title.
- A whole number may be written as `01` or `+1`, but not as `1.0`. The Reentries row refuses a number
  above 2^56, though the Half reentries row takes one.
- A period lasts more than 0 minutes. Zeros beyond two decimal places are allowed after a point, so
  `1.000` is 1.
- A Half row with no numbers, or with an empty first cell, is refused. A row of nothing but 1s makes one
  half, which gets its table.

### First names
- Children who share a first name keep their whole names even if one of them never plays.
- Spaces and commas separate the words of a name that has a comma, so `Jr.` isn't `Jr`, and `Lee-Ito`
  isn't `Lee`.
- A name with nothing that can be seen before its first space stays whole, and no other child is
  shortened to its first word.

### What's printed
- The card's wording is defined by legacy/league_cards.py.
- The minutes are listed in the squad's order, including any child who never plays.
- A refusal's lines are in the squad's order, and for each child the game comes first and then the halves.
