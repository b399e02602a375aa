# Reviews

## 2027-01-08, after first names
No plan that I tried got a card, minutes or a reentry refusal against the rules. There's one small bug,
in a message, and there are three gaps for the owner to decide. Below, ` / ` separates a file's lines.

### Tried, on the built program
- 3,000 random games against a model written afresh: lineups, the number of instructions, remarks,
  every table and every refusal. They had halves, first names, benches, each separator, and names such
  as `END`, `PERIOD`, `#9` and `O"B`. All agreed.
- Every printable Unicode character at both ends of a first name and of a whole name. Only 128
  private-use characters were refused. Also odd spaces, byte-order marks, UTF-16 and odd numbers.
- 3,000 damaged sheets, each saved with all three separators. The exit code never differed.
- Three sheets cut at every byte, a sheet pasted twice, a link, a folder, the output piped back in,
  a full disk, closed streams, Python files in the current folder, and no main.foreign.
- Killing Python during the check. Nothing is printed, and the exit code is 101, with a panic's trace.
- 20,000 periods, 1,000 positions, 2,000 halves, and a million empty rows: a second or less each.

### Bug
1. **Minor: the same cells get different refusals with different separators.**
   - Input: `Squad,Ana / Squad / Reentries,0 / Minutes,10 / GK,Ana`, and then the same with semicolons
     or tabs.
   - Right answer: one refusal for all three, by rule 11 in NOTES.md.
   - Seen: commas give `line 2: there's already a row for Squad`. Semicolons and tabs give
     `line 2: the squad has no names`, though line 1 names Ana. All exit with 2.

### For the owner to decide
1. **Should a child be called `Sam` when another Sam's name has a comma?**
   `Names,first / Reentries,0 / Squad,"Sam Lee, Jr.",Sam Park,Oz Hart / Minutes,10,10 / GK,Oz Hart,Sam Park`
   gives `REPLACE Oz WITH Sam  # Sam to GK`, with both Sams on the bench, so the wrong one could go on.
   `Lee, Sam` does the same, as does `Sam Lee` with a no-break space. That follows the ticket, and a test
   asks for it, but README.md's "Children who share a first name keep their whole names" promises more.
2. **Should a Players row be required?** Without one, a wrong label gives a wrong card and no warning,
   as README.md says. `Reentries,0 / Squad,Ana,Ben / Minutes,10,10,10 / GK,Ana,Ben,Ana / Bench:,Ben,Ana,Ben`
   exits with 0, hides Ana's reentry and gives each child 30 minutes. So do `Subs:`, `Sub-1` and
   `Absent`. The other way round, children in a position called `Off 1` are left on the bench.
3. **Should a file that's been cut short be noticed?** Even with a Players row, some get a card.
   - `Players,1 / Half reentries,0 / Squad,Ana,Ben / Minutes,10,10,10 / Half,1,1,2 / GK,Ana,Ben,Ana / Reentries,0`
     is refused for Ana's reentry. Without its last line it gets a card that brings her back.
   - A last line of `Minutes,12.5,12.5` that's cut to `Minutes,12.5,1` is accepted, and so is `Anabel`
     cut to `Ana`, if both are in the squad.

## 2027-01-08, a second look at the same code
There's one bug, in which a row is lost with no warning, and there are two gaps for the owner to decide.
The bug and the gaps above still stand. Again, ` / ` separates a file's lines.

### Tried, on the built program
- 6,000 sheets with up to two slips in their quotes, spaces, separators or line ends, against a CSV
  reader written afresh. The two split the same files, and the same cells got the same output and exit code.
- Quotes and line breaks at a cell's edges, ditto marks, `sep=;`, a byte-order mark before a quote,
  names that look alike, Chinese, Hebrew and emoji names, and the largest number of minutes.
- An empty environment, the C locale, a hostile PYTHONPATH and PYTHONHOME, the program moved or linked,
  odd file names, a FIFO, slow and non-blocking pipes, too few file descriptors, and 40 runs at once.
- Four signals, at three moments each. Nothing was printed, and no Python was left running.
- Rows padded to 16,384 columns, a title of 1 MB, 200,000 bench rows, 30,000 periods, and 2,000 children
  over 100 halves: under a second each.

### Bug
1. **A quote that's left open at the end of a Period or Game row swallows the next row, and the plan
   gets a card.** It takes a second stray quote at the end of that row, so it's likely only in a file
   that's typed by hand, as with ditto marks.
   - Input, with a ditto mark in two rows:

         Reentries,0
         Squad,Ana,Ben,Cy
         Minutes,10,10
         Period,First half,"
         GK,Ana,"
         ST,Ben,Cy

   - Right answer: exit 2, for line 4. NOTES.md says that a cell can't hold a line break, "even in a
     Period row, where a quote that's left open could otherwise swallow a position".
   - Seen: exit 0, and a card with no goalkeeper, which puts Ana on the bench with 0 minutes.
     Semicolons lose a row in the same way. With tabs it's refused, as it is if any text follows the
     first quote on its line.
   - A Players row catches a lost position, but not a lost limit. This exits with 0 and brings Ana back,
     against rule 12, and without its two quotes it's refused for her reentry in half 1:
     `Players,1 / Reentries,1 / Squad,Ana,Ben / Minutes,10,10,10 / Half,1 / Period,Q1,Q2," / Half reentries,0" / GK,Ana,Ben,Ana`
   - A Game row prints the lost row as the title, `GAME GK,Ana,Ben,Ana`, and hides Ana's reentry:
     `Game," / GK,Ana,Ben,Ana" / Reentries,0 / Squad,Ana,Ben,Cy / Minutes,10,10,10 / ST,Cy,Cy,Cy`

### For the owner to decide
1. **Should two names in the squad that differ only in their spaces or apostrophes be one child?**
   `Players,1 / Reentries,0 / Squad,Mary Jo,Ben,Mary Jo / Minutes,10,10,10 / GK,Mary Jo,Ben,Mary Jo`, with
   a no-break space in the second `Mary Jo` of each row, exits with 0. It hides her reentry, and the table
   has two rows that look the same, with 10 minutes each. A doubled space does that too, and so does
   `D'Arcy` beside `D’Arcy`. She has to be in the Squad row twice, as she might be if a coach answered
   "isn't in the squad" by pasting the name there.
2. **Should a child who's listed as just `Sam` be allowed beside `Sam Lee`?**
   `Names,first / Reentries,0 / Squad,Sam Lee,Sam,Oz Hart / Minutes,10,10 / GK,Oz Hart,Sam` gives
   `REPLACE Oz WITH Sam  # Sam to GK`, with both on the bench. Each keeps their whole name, as README.md
   says, but either could answer the call. It belongs with the first question of the review above.
