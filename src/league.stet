// The league's old Python module, legacy/league_cards.py. league.py answers the port.
import ./plan { Minutes }

// The name of the child in each position.
pub data NamedPeriod { minutes: Minutes, lineup: Map<Text, Text> }

pub data Tally { minutes: Minutes, reentries: Int }

// What happens when a card is followed. Every child on the card has a tally.
pub data Game { periods: List<NamedPeriod>, tallies: Map<Text, Tally> }

pub data BadCard { message: Text }

pub port League {
  replay(card: Str) readonly -> Game fails BadCard

  // The writer that this program replaces. Only tests call it, to compare the two.
  write(squad: [Text], periods: [NamedPeriod]) readonly -> Text
}
