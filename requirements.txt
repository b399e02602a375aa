# files: legacy/league_cards.py
