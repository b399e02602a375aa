# Reviews

## 2027-01-08, after first names
No plan that I tried got a card, minutes or a reentry refusal against the rules. There's one small bug,
in a message, and there are three gaps for the owner to decide. Below, ` / ` separates a file's lines.

### Tried, on the built program
- 3,000 random games against a model written afresh: lineups, the number of instructions, remarks,
  every table and every refusal. They had halves, first names, benches, each separator, and names such
  as `END`, `PERIOD`, `#9` and `O"B`. All agreed.
- Every printable Unicode character at both ends of a first name and of a whole name. Only 128
  private-use characters were refused. Also odd spaces, byte-order marks, UTF-16 and odd numbers.
- 3,000 damaged sheets, each saved with all three separators. The exit code never differed.
- Three sheets cut at every byte, a sheet pasted twice, a link, a folder, the output piped back in,
  a full disk, closed streams, Python files in the current folder, and no main.foreign.
- Killing Python during the check. Nothing is printed, and the exit code is 101, with a panic's trace.
- 20,000 periods, 1,000 positions, 2,000 halves, and a million empty rows: a second or less each.

### Bug
1. **Minor: the same cells get different refusals with different separators.**
   - Input: `Squad,Ana / Squad / Reentries,0 / Minutes,10 / GK,Ana`, and then the same with semicolons
     or tabs.
   - Right answer: one refusal for all three, by rule 11 in NOTES.md.
   - Seen: commas give `line 2: there's already a row for Squad`. Semicolons and tabs give
     `line 2: the squad has no names`, though line 1 names Ana. All exit with 2.

### For the owner to decide
1. **Should a child be called `Sam` when another Sam's name has a comma?**
   `Names,first / Reentries,0 / Squad,"Sam Lee, Jr.",Sam Park,Oz Hart / Minutes,10,10 / GK,Oz Hart,Sam Park`
   gives `REPLACE Oz WITH Sam  # Sam to GK`, with both Sams on the bench, so the wrong one could go on.
   `Lee, Sam` does the same, as does `Sam Lee` with a no-break space. That follows the ticket, and a test
   asks for it, but README.md's "Children who share a first name keep their whole names" promises more.
2. **Should a Players row be required?** Without one, a wrong label gives a wrong card and no warning,
   as README.md says. `Reentries,0 / Squad,Ana,Ben / Minutes,10,10,10 / GK,Ana,Ben,Ana / Bench:,Ben,Ana,Ben`
   exits with 0, hides Ana's reentry and gives each child 30 minutes. So do `Subs:`, `Sub-1` and
   `Absent`. The other way round, children in a position called `Off 1` are left on the bench.
3. **Should a file that's been cut short be noticed?** Even with a Players row, some get a card.
   - `Players,1 / Half reentries,0 / Squad,Ana,Ben / Minutes,10,10,10 / Half,1,1,2 / GK,Ana,Ben,Ana / Reentries,0`
     is refused for Ana's reentry. Without its last line it gets a card that brings her back.
   - A last line of `Minutes,12.5,12.5` that's cut to `Minutes,12.5,1` is accepted, and so is `Anabel`
     cut to `Ana`, if both are in the squad.
