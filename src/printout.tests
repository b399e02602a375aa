import ./samples { in_halves, plan_of }

test "a card with a chain, a cycle and a quiet break" {
  plan = Plan { ..plan_of([[0, 1, 2, 3], [4, 0, 3, 2], [4, 0, 3, 2]]), title: "Away game" }
  expect of(Card.write(plan)) == """
    GAME "Away game"

    PERIOD 1 FROM 0 TO 10
      START Ana AT GK
      START Ben AT LB
      START Cy AT RB
      START Dee AT ST
      BENCH Eli Flo

    PERIOD 2 FROM 10 TO 20
      SWAP LB AND GK        # Ana to LB
      REPLACE Ben WITH Eli  # Eli to GK
      SWAP RB AND ST        # Dee to RB, Cy to ST

    PERIOD 3 FROM 20 TO 30
      # No changes

    END

    Child  Minutes  Reentries
    Ana         30          0
    Ben         10          0
    Cy          30          0
    Dee         30          0
    Eli         20          0
    Flo          0          0

    """
}

test "each half has a table, with its own widths" {
  squad: List<Text> = ["Ana", "Ben"]
  plan = Plan { ..in_halves(plan_of([[0], [1], [0], [0]]), second: 3), squad, card_names: squad }
  expect of(Card.write(plan)).cut_text("END\n\n").1 == """
    Child  Minutes  Reentries
    Ana         30          1
    Ben         10          0

    Half 1  Minutes  Reentries
    Ana          20          1
    Ben          10          0

    Half 2  Minutes  Reentries
    Ana          10          0
    Ben           0          0

    """
}

test "the names in the squad have no part in what's printed" {
  plan = in_halves(plan_of([[0, 1], [1, 2], [3, 1]]), second: 2)
  with_surnames = Plan { ..plan, squad: plan.squad.map(name => "{name} Walsh") }
  expect of(Card.write(with_surnames)) == of(Card.write(plan))
}

test "a name is quoted only if it has to be" {
  expect word("O'Neil") == "O'Neil"
  expect word("#9") == `"#9"`
  expect word(`Jo "J"`) == `"Jo ""J"""`
}

expect number(100) == "100" and number(12.5) == "12.5" and number(0) == "0"
