# Substitution Card Writer

`subcard` is for youth soccer coaches. You plan who plays where in each period, and it prints a pocket
card for each period and adds up each child's minutes. The league's cards allow only two instructions,
which are to replace a player and to swap two positions, and `subcard` uses as few as it can. It refuses
a plan that would bring a child back on more often than the league allows.

## Making the cards
A plan is a spreadsheet that's saved as CSV in UTF-8. It has a row for each position and a column for each
period. This one is examples/otters.csv:

    Game,      Otters v Herons
    Players,   5
    Reentries, 1
    Squad,     Ana, Ben, Cy, Dee, Eli, Mary Jo, Zoë

    Period,    Q1,    Q2,       Q3,       Q4
    Minutes,   12.5,  12.5,     12.5,     12.5
    GK,        Ana,   Ana,      Ben,      Ben
    LB,        Ben,   Mary Jo,  Mary Jo,  Zoë
    RB,        Cy,    Ben,      Cy,       Mary Jo
    MID,       Dee,   Zoë,      Zoë,      Cy
    ST,        Eli,   Eli,      Dee,      Eli

Build the program, which takes Stet, Python 3.11 or later and a C compiler, and then run it on the plan.
With no file, it reads standard input. If you move the program, keep tmp/main.foreign beside it.

    stet build
    tmp/main examples/otters.csv

It prints the starting lineup and then a card for each later period, such as this one. Follow the
instructions in order, and call out the remarks beside them.

    PERIOD 2 FROM 12.5 TO 25
      SWAP RB AND LB             # Ben to RB
      REPLACE Cy WITH "Mary Jo"  # Mary Jo to LB
      REPLACE Dee WITH Zoë       # Zoë to MID

Each child's totals come last. The whole output is in examples/otters.card.

    Child    Minutes  Reentries
    Ana           25          0
    Ben           50          0
    Cy          37.5          1
    Dee           25          1
    Eli         37.5          1
    Mary Jo     37.5          0
    Zoë         37.5          0

## Writing a plan
A row's first cell says what it is, and the rows may come in any order.

- `Players` is how many children are on the field, as one whole number of 1 or more. It's optional, but
  **put it in every plan.** Without it, a row called `Absent` counts as time played and can hide a
  reentry, and a file that has lost its last row gets a card for a smaller team.
- `Reentries` is how often each child may come back on after playing and sitting out, or `unlimited`.
  A substitute's first entry isn't a reentry, and nor is a change of position.
- `Squad` lists all the children. Any name in another row has to be one of these.
- `Minutes` gives each period's length, to at most two decimal places.
- `Game` gives a title, and may be left out or left empty. So may `Period`, which only names the columns
  and may have any number of cells.
- Rows for [the bench](#listing-the-bench), [first names](#using-first-names) and
  [halves](#limiting-reentries-in-each-half) are optional, and are described below.
- **Any other row is a position,** and has to name a child for every period.

### Spelling a name
You may type a name or a row's label in any case. Any run of spaces of any kind counts as one ordinary
space, and `’` and `‘` count as `'`, so a squad can't list two such spellings of a name. The card spells a
name as the Squad row does, and puts quotes around a name, position or title that has any kind of space.

Other characters that look alike still differ, such as the dashes in `Mary-Jo` and `Mary–Jo`. So do Turkish
capitals, and `IŞIK` isn't taken for `Işık`. **If you're told that a child isn't in the squad, copy the name
from the Squad row.** Adding the other spelling there makes two children, and can hide a reentry.

### Saving the sheet
Cells may be separated by commas, semicolons or tabs, with one kind for the whole file. The program uses
the first of those three that gives the plan a Squad row. A cell that holds the separator goes in quotes,
which may have spaces around them, as in `Game,  "Otters, away"`. A cell such as `Squad, left` needs quotes
whatever the separator, or else the file is read with commas and refused. In a file with tabs, the first
child in the Squad row needs them too, if that name begins with a comma or a semicolon.

Minutes may have a decimal comma, as in `12,5`, which needs quotes in a file with commas. `1,000` is refused
for having three places. The card always prints a point.

A cell can't hold a line break, even at its start or end or with nothing else in it, so don't use ditto
marks, which open a quote. Lines have to end in LF or CR LF, and not in a lone CR.

## When there's no card
A plan that breaks a reentry limit gets a line for each child and each limit broken, with the periods in
which they'd come back:

    subcard: Cy would reenter 1 time, and the limit is 0 (period 3)

A mistake in the plan is reported instead, even if the plan also breaks a limit. The message gives the line
of the row that's wrong. If the Players row disagrees, it lists the rows that were taken for positions:

    subcard: line 1: Players is 3, but the plan has 2 positions: GK, Def 1

| Exit code | Meaning |
|-|-|
| 1 | The plan breaks a reentry limit. |
| 2 | The plan has a mistake, the file or the command line can't be read, or main.foreign is missing. |
| 3 | The league's reader disagreed with the card, so nothing was printed, or the output couldn't be written. |
| 101 | Python crashed while the card was being checked, so nothing was printed. |

## Optional rows
### Listing the bench
A plan may list who sits out, with a column for each period:

    Sub 1,     Mary Jo,  Cy,   Ana,  Ana
    Sub 2,     Zoë,      ,     Eli

A bench row's label is Bench, Sub, Subs, Substitute, Substitutes, Reserve, Reserves, Rest, Resting, Out or
Off, alone or followed only by spaces, `#` and the digits 0 to 9. **Any other label makes a position,** so
the children in a row called `Sideline` or `Sub A` count as playing. And `Off 1` is the bench, so call an
attacking position `Offense 1`. A Players row catches either mistake, unless two of them cancel out.

Bench rows may repeat a label, have empty cells, stop short, and list a resting child twice or not at all.
One is refused, with the name that's wrong, if it names someone outside the squad, has a name beyond the
last period, or names a child who has a position in that period. Otherwise bench rows change nothing.

### Using first names
If the squad has surnames, the row `Names, first` turns `REPLACE "Dee Walsh" WITH "Oz Hart"` into
`REPLACE Dee WITH Oz`. The remarks, lineups, benches and tables use first names too, while the title and
the positions stay whole. You still type whole names in the plan, and messages give whole names.
`Names, full` is the same as no Names row. The row takes just one of those two words, in any case.

A first name is the name in the Squad row up to its first space of any kind. So `Ana de la Cruz` becomes
`Ana` and `Mary-Jo Park` becomes `Mary-Jo`, but **`Mary Jo Park` becomes `Mary`.** A name with no space stays
whole, and so does one with a comma, such as `Reyes, Eli`.

Children who share a first name, such as `Sam Lee` and `Sam Park`, keep their whole names so that the card
can tell them apart. So does a child whose first name is any whole word of another name that has a comma,
as `Sam Park` does beside `Lee, Sam` or `Sam Lee, Jr.` A child who's listed as just `Sam` is allowed beside
`Sam Lee`, but either could answer to that, so **give both a surname.**

### Limiting reentries in each half
If your league says "no reentry in the first half, and one in the second", add two rows such as these:

    Half,            1,  1,  2,  2
    Half reentries,  0,  1

`Half` gives each period's half. It begins with 1, and each later number is the same or one more, so extra
time may be 3 and 4. A period whose cell is empty or missing continues the half before it. `Left half` and
`Half 1` are ordinary positions.

`Half reentries` is optional, and needs a Half row. It has one value for all halves or one for each, and a
value is a whole number of 0 or more, or `unlimited`. A child's first spell in each half is free, whenever
it begins. With this row you may leave out `Reentries`. If you keep it, it limits the whole game as well,
and there coming back at half time counts.

The table of minutes is followed by one for each half, which counts that half alone. The card for the first
period of each later half ends with the whole team:

      # Half 2 lineup: Ben at GK, Mary Jo at LB, Cy at RB, Zoë at MID, Dee at ST
      # Half 2 bench: Ana, Eli

## How far to trust it
The proofs and checks hold the card to the plan as it was read. They can't tell that a row has the wrong
label, or that the file was cut short. A Players row catches some such mistakes, but not a lost limit or a
last cell that's cut off.

### What's proved
These hold of the instructions, for every plan and size of team, before they become text:
- Each can be carried out, and together they give exactly the planned lineup in every period.
- A child who stays on the field between periods is never sent off.
- No shorter list of instructions leads from one lineup to the next.
- Following them takes nobody over the game's reentry limit, or over a half's.
- The minutes and reentries worked out for a child, in the game and in each half, are those that following
  them gives.
- Playing, sitting out and playing again within a half always counts as a reentry in it. A single spell in
  a half never does, whatever the child played before.
- At a break, each child who moves or comes on is called out once, at the instruction that puts them in
  their planned position, and nobody else is called.

These hold of the command, once it has read a plan:
- It exits with 1 exactly when a child is over a limit, and it then prints no card. The refusal has just a
  line for each child and each limit broken, with the child's whole name, their reentries and any half.
- Any other plan's card is printed, unless a check below fails or Python crashes. The command exits with 0
  exactly when the card has been written, and it prints no card that hasn't passed those checks.

These hold of a plan that's accepted, from the point where its file has been split into rows and cells:
- It has just the title, limits, squad, period lengths, halves and positions that its rows give, except
  that a half's limit above 2^56 counts as `unlimited`. Each child in a position's row is in that position,
  in that column's period.
- With a Players row, every period has just that many children on the field.
- A bench row or a Period row makes no position, so it has no part in the minutes or the reentries. Each
  name in a bench row is that of a child in the squad who doesn't play in that column's period.
- With a Half row, each period is in just one half, and a number in that row is its period's half.
- With `Names, first`, each child's name on the card is their first name, unless that matches another
  child's first name or a word of another name that has a comma. Those children keep their whole names, as
  everyone does without that row. No two children get exactly the same name on the card.

Parsing a plan, working out its card and laying it out never crash, given enough memory. That proof
doesn't cover the checks below.

### What's checked on every run
The league's old Python module, legacy/league_cards.py, has a writer that this program replaces, and a
reader. That reader replays the very text that's to be printed, and has to find the plan's lineups, period
lengths, minutes and reentries. The table of minutes has to show what it counted. It knows nothing of
halves, so each half's table, lineup and bench are checked against the periods and lineups that it found.
You can also replay a card yourself:

    tmp/main examples/otters.csv | python3 legacy/league_cards.py

### What's only tested
The rest is tested, mostly on random games of 1 to 11 positions that are typed in many ways, with every
line of the output compared with a plain model.
- Finding the separator and splitting the file into rows and cells are only tested. That includes getting
  the same answer with any separator, and refusing line breaks so that no row is lost inside another.
- The proofs take as given which cells are empty, which spellings match, which labels make a bench row,
  what the words of a name that stays whole are, and the value of minutes with a decimal comma. Those are
  only tested, and so is skipping a Game row with no title.
- It's only tested that a good plan is accepted, and that a wrong row exits with 2 and the right message.
- It's only tested that first names give the same card as retyping the sheet with them would.
- Writing the card as text is only tested, with its one line for each instruction, its remarks and their
  places, its quotes and its columns. The old reader skips remarks, and wouldn't notice two swaps that
  cancel out.
- The rest of a refusal's wording, with its limit and periods, is only tested. So are the order of its
  lines and writing them to standard error.
- The Python module is only tested, and so is that the checks pass a true card and catch a false one.

## Working on the program
`stet prove --thorough` checks the proofs, and `stet test --thorough --scripts` runs the tests. NOTES.md has
the rules that must always hold, and the finer points that this page leaves out.
