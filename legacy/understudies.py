"""One understudy for every part: list who is able, price the learning, and pick the cheapest spare.

This stands in for the company's own module. Dancers and parts are dicts, with the fields of the
company file.
"""
import math
from decimal import Decimal

# A part that was made on wheels has to be translated for a standing dancer, and the other way round.
TRANSLATION_FACTOR = Decimal("1.5")


def able_dancers(dancers, part):
    """Lists the dancers who could perform the part, once they had learned it."""
    return [
        dancer
        for dancer in dancers
        if part["only"] in (None, dancer["mode"]) and set(part["needs"]) <= set(dancer["skills"])
    ]


def learning_hours(dancer, part, usual_dancer):
    """Prices the learning, rounded up to the quarter hours in which the studio is booked."""
    if dancer["name"] == usual_dancer["name"] or dancer["name"] in part["known_by"]:
        return Decimal(0)
    hours = part["minutes"] * dancer["hours_per_minute"]
    if dancer["mode"] != usual_dancer["mode"]:
        hours *= TRANSLATION_FACTOR
    return Decimal(math.ceil(hours * 4)) / 4


def price_list(dancers, part):
    """Maps each able dancer's name to their hours."""
    usual_dancer = next(dancer for dancer in dancers if dancer["name"] == part["dancer"])
    return {
        dancer["name"]: learning_hours(dancer, part, usual_dancer)
        for dancer in able_dancers(dancers, part)
    }


def choose_understudies(parts, price_lists):
    """Gives each part of a piece its cheapest dancer who isn't in that piece, or None."""
    cast = {part["dancer"] for part in parts}
    return [
        min((name for name in prices if name not in cast), key=prices.get, default=None)
        for prices in price_lists
    ]
