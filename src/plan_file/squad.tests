import ./sample_plans { mistake_after }

test "mistakes in names are reported" {
  expect mistake_after("Squad,Ana", "Squad,Ana,ana") == "3: ana is in the squad twice"
  expect mistake_after("Squad,Ana", "Squad,Zoë Lee,Zoë  Lee") == "3: Zoë  Lee is in the squad twice"
  expect mistake_after("GK,Ana", "GK,Anna") == "5: Anna isn't in the squad"
  expect mistake_after("ST,Ben,Zoë", "ST,Ben,Ben") == "6: Ben is at both GK and ST in period 2"
  expect mistake_after("Zoë\nMinutes", "Zoë,Işık\nBench,IŞIK\nMinutes")
    == "4: IŞIK isn't in the squad"
  expect mistake_after("GK,Ana,Ben", "GK,Ana") == "5: GK has 1 name for 2 periods"
  expect mistake_after("10,12.5", "10") == "5: GK has 2 names for 1 period"
}
