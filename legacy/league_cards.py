"""Writes and reads the league's substitution cards. To replay one: python3 league_cards.py < CARD

    GAME "Otters v Herons"

    PERIOD 1 FROM 0 TO 12.5
      START Ana AT GK
      START Ben AT "Left back"
      BENCH Cy "Mary Jo"

    PERIOD 2 FROM 12.5 TO 25
      SWAP GK AND "Left back"  # A remark runs to the end of its line.
      REPLACE Ana WITH Cy

    END

The GAME line is optional. The first period lists the squad. Each later one has the instructions
for the break before it, which are carried out in order, and there are only two: REPLACE and SWAP.
Times are in minutes. A name with a space, a quote or a # goes in quotes, with its own quotes
doubled. Whatever follows END is no part of the card.
"""

import re
import sys
from dataclasses import dataclass, field
from decimal import Decimal

WORD = re.compile(r'[ \t]*(?:"((?:[^"]|"")+)"|([^ \t"#]+))(?=[ \t#]|$)')
TIME = re.compile(r"[0-9]+(\.[0-9]{1,2})?")


class CardError(Exception):
    """A card that can't be carried out."""


@dataclass
class Period:
    minutes: Decimal
    lineup: dict[str, str]  # The child in each position.


@dataclass
class Game:
    """What happens when a card is followed."""

    periods: list[Period] = field(default_factory=list)
    entries: dict[str, int] = field(default_factory=dict)  # Times on for each child, with a start.

    def minutes(self, child):
        played = (period.minutes for period in self.periods if child in period.lineup.values())
        return sum(played, Decimal(0))

    def reentries(self, child):
        return max(self.entries[child] - 1, 0)


def write(squad, periods):
    """Returns a card for the Periods. This is the old writer, which the subcard command replaces.

    It fills the positions one at a time, and moves a child by way of the bench if there is one.
    So its cards are long, and use up the reentries of children who were meant to stay on.
    """
    lineup = dict(periods[0].lineup)
    lines, clock = [], Decimal(0)
    for number, period in enumerate(periods, start=1):
        lines.append(f"PERIOD {number} FROM {clock} TO {clock + period.minutes}")
        clock += period.minutes
        if number == 1:
            lines += _write_kickoff(squad, lineup)
        else:
            lines += _write_break(squad, lineup, period.lineup)
    return "\n".join([*lines, "END\n"])


def _write_kickoff(squad, lineup):
    for position, child in lineup.items():
        yield f"  START {_quote(child)} AT {_quote(position)}"
    for child in _bench(squad, lineup):
        yield f"  BENCH {_quote(child)}"


def _write_break(squad, lineup, planned):
    """Yields the lines that turn `lineup` into `planned`, and changes it to match."""
    for position, child in planned.items():
        source = _position_of(child, lineup)
        if source == position:
            continue

        bench = _bench(squad, lineup)
        if not bench:
            yield f"  SWAP {_quote(position)} AND {_quote(source)}"
            lineup[source] = lineup[position]
        else:
            if source is not None:
                yield f"  REPLACE {_quote(child)} WITH {_quote(bench[0])}"
                lineup[source] = bench[0]
            yield f"  REPLACE {_quote(lineup[position])} WITH {_quote(child)}"
        lineup[position] = child


def _bench(squad, lineup):
    return [child for child in squad if child not in lineup.values()]


def _quote(name):
    return '"' + name.replace('"', '""') + '"' if re.search(r'[ \t"#]', name) else name


def replay(card):
    """Follows a card's text, and returns the Game. Raises CardError at the first bad line."""
    referee = _Referee()
    for number, line in enumerate(card.split("\n"), start=1):
        try:
            words = _split_words(line.removesuffix("\r"))
            if words == ["END"]:
                return referee.finish()
            referee.follow(words)
        except CardError as error:
            raise CardError(f"line {number}: {error}") from None
    raise CardError("the card has no END")


def _split_words(line):
    words, at = [], 0
    while found := WORD.match(line, at):
        quoted, bare = found.groups()
        words.append(bare or quoted.replace('""', '"'))
        at = found.end()

    rest = line[at:].lstrip(" \t")
    if rest and not rest.startswith("#"):
        raise CardError("a quote is out of place")
    return words


def _read_time(word):
    if not TIME.fullmatch(word):
        raise CardError(f"{word} isn't a time in minutes")
    return Decimal(word)


class _Referee:
    """Keeps track of the field while a card is read."""

    def __init__(self):
        self.game = Game()
        self.lineup = {}
        self.clock = Decimal(0)

    def follow(self, words):
        period = len(self.game.periods)
        match words:
            case []:
                pass
            case ["GAME", _] if period == 0:
                pass
            case ["PERIOD", number, "FROM", start, "TO", end] if number == str(period + 1):
                self.begin_period(_read_time(start), _read_time(end))
            case ["START", child, "AT", position] if period == 1:
                self.start(child, position)
            case ["BENCH", *children] if period == 1:
                for child in children:
                    self.enroll(child)
            case ["REPLACE", leaving, "WITH", entering] if period > 1:
                self.replace(leaving, entering)
            case ["SWAP", first, "AND", second] if period > 1:
                self.swap(first, second)
            case _:
                raise CardError(f"didn't expect {' '.join(words)}")

    def begin_period(self, start, end):
        if start != self.clock or end <= start:
            raise CardError(f"the period has to start at {self.clock} and end later")
        self.clock = end
        self.lineup = dict(self.lineup)
        self.game.periods.append(Period(end - start, self.lineup))

    def enroll(self, child):
        if child in self.game.entries:
            raise CardError(f"{child} is listed twice")
        self.game.entries[child] = 0

    def start(self, child, position):
        if position in self.lineup:
            raise CardError(f"{position} is filled twice")
        self.enroll(child)
        self.send_on(child, position)

    def replace(self, leaving, entering):
        position = _position_of(leaving, self.lineup)
        if position is None:
            raise CardError(f"{leaving} isn't on the field")
        if entering not in self.game.entries or entering in self.lineup.values():
            raise CardError(f"{entering} isn't on the bench")
        self.send_on(entering, position)

    def send_on(self, child, position):
        self.lineup[position] = child
        self.game.entries[child] += 1

    def swap(self, first, second):
        if first == second or first not in self.lineup or second not in self.lineup:
            raise CardError(f"{first} and {second} aren't two positions")
        self.lineup[first], self.lineup[second] = self.lineup[second], self.lineup[first]

    def finish(self):
        if not self.lineup:
            raise CardError("nobody starts")
        return self.game


def _position_of(child, lineup):
    return next((position for position, holder in lineup.items() if holder == child), None)


def main():
    try:
        game = replay(sys.stdin.read())
    except CardError as error:
        sys.exit(str(error))

    for number, period in enumerate(game.periods, start=1):
        places = ", ".join(f"{child} at {position}" for position, child in period.lineup.items())
        print(f"Period {number}: {places}")
    for child in game.entries:
        print(f"{child}: minutes {game.minutes(child)}, reentries {game.reentries(child)}")


if __name__ == "__main__":
    main()
