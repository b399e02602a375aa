# Substitution Card Writer

`subcard` turns a youth soccer coach's planned lineups into the league's substitution cards.
