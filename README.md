# Substitution Card Writer

`subcard` turns a youth soccer coach's planned lineups into a pocket card for each period, and adds
up each child's minutes. The league's cards have two instructions: replace a player, or swap two
positions. The old Python writer, in legacy/league_cards.py, moved children by way of the bench.
This one breaks each change into chains and cycles, and has that module's reader replay the result
before it's printed.

## Running it
Building needs Python 3.11 or later and a C compiler. Keep tmp/main.foreign beside the program.

    stet build
    tmp/main examples/otters.csv

With no file, it reads standard input. A plan is CSV in UTF-8, as a spreadsheet saves it,
with a row for each position and a column for each period:

    Game,      Otters v Herons
    Players,   5
    Reentries, 1
    Squad,     Ana, Ben, Cy, Dee, Eli, Mary Jo, Zoë

    Period,    Q1,    Q2,       Q3,       Q4
    Minutes,   12.5,  12.5,     12.5,     12.5
    GK,        Ana,   Ana,      Ben,      Ben
    LB,        Ben,   Mary Jo,  Mary Jo,  Zoë
    RB,        Cy,    Ben,      Cy,       Mary Jo
    MID,       Dee,   Zoë,      Zoë,      Cy
    ST,        Eli,   Eli,      Dee,      Eli

`Game` may be left out or left empty. So may `Period`, which only names the columns, and may have any
number of cells. `Reentries` is how often each child may come back after going off, or `unlimited`.
It may be left out only if there's a `Half reentries` row (see [Halves](#halves)).
This is the second period's card, and examples/otters.card has the whole output:

    PERIOD 2 FROM 12.5 TO 25
      SWAP RB AND LB             # Ben to RB
      REPLACE Cy WITH "Mary Jo"  # Mary Jo to LB
      REPLACE Dee WITH Zoë       # Zoë to MID

The instructions are followed in order, and the remarks are what to call out. To replay a card yourself:

    tmp/main examples/otters.csv | python3 legacy/league_cards.py

| Exit code | Meaning |
|-|-|
| 1 | The plan breaks a reentry limit, as in `Cy would reenter 1 time, and the limit is 0 (period 3)` |
| 2 | The plan or the command line can't be read, a Players, Names, Half, Half reentries or bench row is wrong, or main.foreign is missing |
| 3 | The old reader disagreed, so nothing was printed, or the output couldn't be written |

## First names
If the squad has surnames, add this row anywhere:

    Names,  first

`REPLACE "Dee Walsh" WITH "Oz Hart"  # Oz Hart to LM` then becomes `REPLACE Dee WITH Oz  # Oz to LM`, and
the lineups, benches and tables of minutes use first names too. The title and the positions stay whole.
`Names, full` is the same as no Names row, and either value may be in any case. No value, another value,
several values or a second Names row exits with 2, and gives the row's line. **A position can no longer
be called `Names`.**

A first name is the name as the Squad row spells it, up to its first space of any kind. So `Ana de la Cruz`
becomes `Ana` and `Mary-Jo Park` becomes `Mary-Jo`, but **`Mary Jo Park` becomes `Mary`.** A name with no
space stays whole, and so does one with a comma, such as `Reyes, Eli`.

**Children who share a first name keep their whole names,** so that the card can tell them apart. With
`Sam Lee`, `Sam Park` and `Oz Hart` in the squad, it has `"Sam Lee"`, `"Sam Park"` and `Oz`. A child also
keeps their whole name if their first name is any whole word of another name that has a comma, so
`Sam Park` stays whole beside `Lee, Sam` or `Sam Lee, Jr.`

A child who's listed as just `Sam` is allowed beside `Sam Lee`, but either could answer that call, so
**give both a surname.**

Position rows and bench rows still need the whole name, and refusals and other messages give it.

## Halves
For a league that says "no reentry in the first half, and one in the second", add two rows anywhere:

    Half,            1,  1,  1,  2,  2,  2
    Half reentries,  0,  1

`Half` gives each period's half. It begins with 1, and each later number is the same or one more, so extra
time may be 3 and 4. A period whose cell is empty or missing continues the half before it. `Left half`
and `Half 1` are positions, but a position can't be called just `Half`.

`Half reentries` is optional, and needs a Half row. It has one value for all halves or one for each, and
a value is a whole number of 0 or more, or `unlimited`. A child's first spell in each half is free,
whenever it begins. `Reentries` still limits the whole game, where coming back at half time counts too.
A mistake in either new row exits with 2, and gives the row's line.

A refusal has a line for each child and each limit broken, with the periods in which they'd come back:

    subcard: Ana would reenter 2 times, and the limit is 1 (periods 3, 5)
    subcard: Ana would reenter 1 time in half 1, and the limit is 0 (period 3)

On the card, the first period of each later half ends with the whole team:

      # Half 2 lineup: Ana at GK, Mary Jo at LB
      # Half 2 bench: Ben, Cy

The table of minutes is followed by one for each half, with the minutes and reentries in that half alone.

## Saving the sheet
Cells may be separated by commas, semicolons or tabs, one kind for the whole file. The separator is the
first of those three that gives the plan a Squad row. A cell that holds the separator goes in quotes,
which may have spaces around them, as in `Game,  "Otters, away"`. Minutes may have a decimal comma, as
in `12,5`, which needs quotes in a file with commas. They have at most two places, so `1,000` is
refused. The card prints a point.

**A cell such as `Squad, left` needs quotes,** whatever the separator. Without them, commas give the plan
a Squad row, so it's read as a file with commas and refused. In a file with tabs, the squad's first name
needs them too, if it begins with a comma or a semicolon.

A cell can't hold a line break, even at its start or end or with nothing else in it, so a ditto mark
that opens a quote exits with 2. Lines have to end in LF or CR LF, and not in a lone CR.

## Spelling a name
A name, a heading or a label may be typed in any case. Any run of spaces of any kind counts as one
ordinary space, and `’` and `‘` count as `'`. A squad that has two such spellings of a name exits with 2.
The card spells a name as the Squad row does, and quotes a name, position or title with any kind of space.

**Other characters that look alike still differ,** such as the dashes in `Mary-Jo` and `Mary–Jo`. So do
Turkish capitals, and `IŞIK` isn't taken for `Işık`. If you're told that a child isn't in the squad, copy
the name from the Squad row. Adding the other spelling there makes two children, and can hide a reentry.

## Saying how many play
`Players` is optional, but **put it in every plan.** Without it, a row called `Absent` counts as time
played and can hide a reentry, and a file that has lost its last row gets a card for a smaller team.
It takes one whole number of 1 or more. A plan with another number of positions gets no card and exits
with 2, even if it also breaks a reentry limit. The message lists the rows that were taken for positions:

    subcard: line 1: Players is 3, but the plan has 2 positions: GK, Def 1

## Listing the bench
A plan may also list who sits out, with a column for each period:

    Sub 1,     Mary Jo,  Cy,   Ana,  Ana
    Sub 2,     Zoë,      ,     Eli

A bench row's label is Bench, Sub, Subs, Substitute, Substitutes, Reserve, Reserves, Rest, Resting,
Out or Off, whatever its case, alone or followed only by spaces, `#` and the digits 0 to 9.
**Any other label still makes a position,** so the children in a row called `Sideline` or `Sub A` count
as playing. And `Off 1` is the bench, so call an attacking position `Offense 1`. A Players row catches
either mistake, unless two of them cancel out.

Bench rows may come anywhere and repeat a label. They may have empty cells, stop short, and list a
resting child twice or not at all. One is refused if it names someone outside the squad, has a name
beyond the last period, or names a child who has a position in that period. The command then exits with
2 and gives the row's line and the name, even if the plan also breaks a reentry limit. Otherwise the
card or the reentry refusal is that of the same plan without its bench rows.

## How far to trust it
The proofs and checks hold the card to the plan as it was read. They can't tell that a row has the wrong
label, or that the file was cut short. A Players row catches some such mistakes, but not a lost limit or
a last cell that's cut off.

**Proved of reading a plan,** from the point where the file has been split into rows and cells:
- A plan that's accepted has just the title, limits, squad, period lengths, halves and positions that
  its rows give. Each child in a position's row is in that position, in that column's period.
- With a Half row, each period is in just one half, and a number in that row is its period's half.
- If an accepted plan has a Players row, every period has just that many children on the field.
- With `Names, first`, each child's name for the card is their first name, unless that matches another
  child's first name or a word of another name that has a comma. Those children keep their whole names,
  as everyone does without `Names, first`. Which spellings match, and finding the words of a name that
  stays whole, are only tested.
- No two children get exactly the same name for the card, though one may be `Sam` and another `Sam Lee`.
- A bench row or a Period row makes no position, so it has no part in the minutes or the reentries.
- In a plan that's accepted, each name in a bench row is that of a child in the squad, and its column
  is a period in which that child doesn't play.

**Proved of the instructions,** for every plan and size of team, before they become text:
- Each can be carried out, and together they give exactly the planned lineup in every period.
- No break has an instruction to spare: no shorter list leads to the next lineup.
- A child who stays on the field between periods is never sent off.
- Following them takes nobody over the game's reentry limit, or over a half's.
- The minutes and reentries worked out for a child, in the game and in each half, are those that
  following them gives.
- Playing, sitting out and playing again within a half always counts as a reentry in it. A single spell
  in a half never does, whatever the child played before.
- At a break, each child who moves or comes on is called out once, at the instruction that puts them in
  their planned position. Nobody else is called. Writing those calls out as remarks is only tested.

**Proved of the command,** once it has read a plan:
- It exits with 1 exactly when a child is over the game's limit or a half's. It then prints no card.
  Its refusal has a line for each child and each limit broken, which gives the child's whole name, the
  number of reentries and any half, and it has no other line.
- Any other plan's card is sent to standard output, unless a check below fails or Python crashes.
  It exits with 0 exactly when the card has been written.

It's also proved that parsing a plan, working out its card and laying it out never crash, given enough
memory. That doesn't cover the checks below. If Python crashes in them, no card is printed, and the exit
code is 101.

**Checked on every run:** the old reader replays the very text that's to be printed, and has to find
the plan's lineups, period lengths, minutes and reentries. The table of minutes is read back from that
text too, and has to show what the old reader counted. That reader knows nothing of halves, so each
half's table, lineup and bench are checked against the periods and lineups that it found. It's proved
that no card is printed without passing all these checks.

**Only tested,** mostly on random games of 1 to 11 positions that are typed in many ways, with every
line of the output compared with a plain model:
- Finding the separator, splitting the file into rows and cells, and that the same cells get the same
  answer with commas, semicolons or tabs. A cell such as `Squad, left` has to be in quotes for that.
- That a line break in any cell is refused, so that no row is lost inside another.
- Which cells are empty, skipping a Game row with no title, which spellings are the same name or
  heading, whatever their spaces and apostrophes, and the value of minutes that have a decimal comma.
- That a good plan is accepted, with or without Players, Names, Period, Half, Half reentries and bench
  rows, and that a wrong Players row exits with 2, giving its line, both numbers and the positions.
- That a wrong Half or Half reentries row exits with 2 and gives its line, and which numbers are so
  large that a half's limit is taken for `unlimited`.
- That a wrong Names row exits with 2 and gives its line, and that first names give exactly the card
  that retyping the sheet with them would, with the same instructions in the same order.
- Which labels make a bench row, and that a wrong name in one exits with 2, giving the line and name.
- That the text has one line for each instruction, with a remark beside it that names the right
  children and positions. The old reader skips remarks, and wouldn't notice two swaps that cancel out.
- That the remarks at half time come after the instructions, which words go in quotes, and how the
  tables are lined up.
- That the checks pass a true card, and catch a false one.
- The rest of a refusal's wording, with its limit and periods, the order of its lines, and writing them
  to standard error.
- The Python module.
