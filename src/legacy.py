"""The Python side of legacy.stet. It's the only code that knows the old module's functions."""
from decimal import Decimal
from fractions import Fraction
from functools import cache

import understudies
from stet import BadListing, Dancer, Listing, PieceEntry


def list_parts(dancers: list[Dancer], piece: PieceEntry) -> list[Listing]:
    roster = [dancer._asdict() for dancer in dancers]
    parts = [part._asdict() for part in piece.parts]
    try:
        price_lists = [understudies.price_list(roster, part) for part in parts]
        chosen = understudies.choose_understudies(parts, price_lists)
    except SystemExit as stop:
        raise BadListing.quit(str(stop)) from stop
    return [listing(*answer) for answer in zip(piece.parts, price_lists, chosen, strict=True)]


def listing(part, prices, understudy):
    """Gives an answer the types that Stet expects, since any other would be a panic there."""
    able = {}
    for name, price in prices.items():
        hours = exact_hours(str(price))
        if hours is None:
            raise BadListing.odd_price(str(name), part.name, str(price))
        able[str(name)] = hours
    return Listing(able, None if understudy is None else str(understudy))


@cache  # Reading a price takes longer than working it out, and most of them repeat.
def exact_hours(printed):
    """Reads a price as Python prints it, so that the float 0.07 is just seven hundredths."""
    try:
        hundredths = Fraction(printed) * 100
    except ValueError:
        return None
    return Decimal(f"{hundredths}e-2") if hundredths.denominator == 1 else None
