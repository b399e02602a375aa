#!/usr/bin/env python3
"""Tests the league's Python module by itself."""

import sys
import unittest
from decimal import Decimal
from pathlib import Path

sys.dont_write_bytecode = True
sys.path.insert(0, str(Path(__file__).resolve().parent.parent / "legacy"))

from league_cards import CardError, Period, replay, write

KICKOFF = """\
PERIOD 1 FROM 0 TO 12.5
  START Ana AT GK
  START Ben AT ST
  BENCH Cy Dee
"""


def second_period(*lines):
    return KICKOFF + "\n".join(["PERIOD 2 FROM 12.5 TO 20", *lines, "END"])


class Reader(unittest.TestCase):
    def test_instructions_are_followed_in_order(self):
        game = replay(second_period("SWAP GK AND ST", "REPLACE Ana WITH Cy"))
        first = Period(Decimal("12.5"), {"GK": "Ana", "ST": "Ben"})
        second = Period(Decimal("7.5"), {"GK": "Ben", "ST": "Cy"})
        self.assertEqual(game.periods, [first, second])
        self.assertEqual([game.minutes(child) for child in game.entries], [12.5, 20, 7.5, 0])

    def test_coming_back_in_the_same_break_is_a_reentry(self):
        game = replay(second_period("REPLACE Ana WITH Cy", "REPLACE Cy WITH Ana"))
        self.assertEqual([game.reentries(child) for child in game.entries], [1, 0, 0, 0])

    def test_quotes_remarks_and_what_follows_the_end(self):
        card = 'GAME x\r\nPERIOD 1 FROM 0 TO 5\r\nSTART "Jo ""J"" #9" AT END # hi\r\nEND\r\n"'
        self.assertEqual(replay(card).periods, [Period(5, {"END": 'Jo "J" #9'})])

    def test_bad_cards_are_refused(self):
        for card, message in [
            (second_period("REPLACE Cy WITH Dee"), "line 6: Cy isn't on the field"),
            (second_period("REPLACE Ana WITH Ben"), "line 6: Ben isn't on the bench"),
            (second_period("REPLACE Ana WITH Zed"), "line 6: Zed isn't on the bench"),
            (second_period("SWAP GK AND LB"), "line 6: GK and LB aren't two positions"),
            (second_period("SWAP GK AND GK"), "line 6: GK and GK aren't two positions"),
            (second_period("START Cy AT LB"), "line 6: didn't expect START Cy AT LB"),
            (second_period('REPLACE "Ana WITH Cy'), "line 6: a quote is out of place"),
            (KICKOFF + "SWAP GK AND ST", "line 5: didn't expect SWAP GK AND ST"),
            (KICKOFF + "BENCH Ana", "line 5: Ana is listed twice"),
            (KICKOFF + "START Eli AT GK", "line 5: GK is filled twice"),
            ("PERIOD 2 FROM 0 TO 5", "line 1: didn't expect PERIOD 2 FROM 0 TO 5"),
            ("PERIOD 1 FROM 1 TO 5", "line 1: the period has to start at 0 and end later"),
            ("PERIOD 1 FROM 0 TO 0", "line 1: the period has to start at 0 and end later"),
            ("PERIOD 1 FROM 0 TO NaN", "line 1: NaN isn't a time in minutes"),
            ("END", "line 1: nobody starts"),
            (KICKOFF, "the card has no END"),
        ]:
            with self.subTest(message):
                with self.assertRaises(CardError) as caught:
                    replay(card)
                self.assertEqual(str(caught.exception), message)


class Writer(unittest.TestCase):
    TRADE = [
        Period(Decimal(10), {"GK": "Ana", "Left back": 'Jo "J"'}),
        Period(Decimal("7.5"), {"GK": 'Jo "J"', "Left back": "Ana"}),
    ]

    def test_a_trade_of_positions_goes_by_way_of_the_bench(self):
        game = replay(write(["Ana", 'Jo "J"', "Cy"], self.TRADE))
        self.assertEqual(game.periods, self.TRADE)
        self.assertEqual(game.entries, {"Ana": 2, 'Jo "J"': 2, "Cy": 1})

    def test_with_no_bench_it_swaps(self):
        game = replay(write(["Ana", 'Jo "J"'], self.TRADE))
        self.assertEqual(game.periods, self.TRADE)
        self.assertEqual(game.entries, {"Ana": 1, 'Jo "J"': 1})


if __name__ == "__main__":
    unittest.main()
