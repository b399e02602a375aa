"""The Python side of league.stet."""

import league_cards
from stet import BadCard, Game, NamedPeriod, Tally


def replay(card: str) -> Game:
    try:
        game = league_cards.replay(card)
    except league_cards.CardError as error:
        raise BadCard(str(error)) from None

    periods = [NamedPeriod(period.minutes, period.lineup) for period in game.periods]
    tallies = {child: Tally(game.minutes(child), game.reentries(child)) for child in game.entries}
    return Game(periods, tallies)


def write(squad: list[str], periods: list[NamedPeriod]) -> str:
    planned = [league_cards.Period(period.minutes, period.lineup) for period in periods]
    return league_cards.write(squad, planned)
