"""The Python side of legacy.stet. It's the only code that knows the old module's functions."""
import understudies
from stet import Dancer, Listing, PieceEntry


def list_parts(dancers: list[Dancer], piece: PieceEntry) -> list[Listing]:
    roster = [dancer._asdict() for dancer in dancers]
    parts = [part._asdict() for part in piece.parts]
    price_lists = [understudies.price_list(roster, part) for part in parts]
    chosen = understudies.choose_understudies(parts, price_lists)
    return [Listing(prices, name) for prices, name in zip(price_lists, chosen, strict=True)]
