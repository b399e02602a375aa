GAME "Otters v Herons"

PERIOD 1 FROM 0 TO 12.5
  START Ana AT GK
  START Ben AT LB
  START Cy AT RB
  START Dee AT MID
  START Eli AT ST
  BENCH "Mary Jo" Zoë

PERIOD 2 FROM 12.5 TO 25
  SWAP RB AND LB             # Ben to RB
  REPLACE Cy WITH "Mary Jo"  # Mary Jo to LB
  REPLACE Dee WITH Zoë       # Zoë to MID

PERIOD 3 FROM 25 TO 37.5
  SWAP GK AND RB        # Ben to GK
  REPLACE Ana WITH Cy   # Cy to RB
  REPLACE Eli WITH Dee  # Dee to ST

PERIOD 4 FROM 37.5 TO 50
  REPLACE Dee WITH Eli  # Eli to ST
  SWAP LB AND MID       # Zoë to LB
  SWAP MID AND RB       # Cy to MID, Mary Jo to RB

END

Child    Minutes  Reentries
Ana           25          0
Ben           50          0
Cy          37.5          1
Dee           25          1
Eli         37.5          1
Mary Jo     37.5          0
Zoë         37.5          0
