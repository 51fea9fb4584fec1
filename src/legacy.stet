// Runs the company's old Python module, and checks what it returns. legacy.py answers the port.
import glue
import ./casting { Hours, Lesson, Part, Piece, Plan, Price }
import ./company { Dancer, PartEntry, PieceEntry }

// What the old module says about one part.
pub data Listing { able: Map<Text, Hours>, understudy: Text? }

pub port OldModule {
  // Returns a listing for each of the piece's parts, in order.
  list_parts(dancers: [Dancer], piece: PieceEntry) readonly -> List<Listing>
    fails glue.LibraryError | BadListing
}

pub type BadListing =
  | quit(reason: Text)
  | wrong_count
  | stranger(dancer: Text)
  | bad_price(dancer: Text, part: Text)
  | odd_price(dancer: Text, part: Text, price: Text)
  | bad_understudy(dancer: Text, part: Text)

pub BadListing is Shown {
  fn text(self) -> Text {
    match self {
      :quit(reason) => "the old module quit: {reason}"
      :wrong_count => "the old module listed the wrong number of parts"
      :stranger(dancer) => "the old module listed {dancer}, who isn't in the company"
      :bad_price(dancer, part) => "{dancer}'s price for {part} isn't from 0 to a million hours"
      :odd_price(dancer, part, price) => "{dancer}'s price for {part} is {price}, "
        + "which isn't a number with at most two decimal places"
      :bad_understudy(dancer, part) =>
        "the old module gave {part} to {dancer}, who isn't both able and spare"
    }
  }
}

// The part has just this listing's able dancers, at its prices.
spec fn Listing.has_prices_of(self, part: Part) -> Bool {
  every dancer: Text { part.able.get(dancer)?.units == @able.get(dancer)?.units }
}

spec fn is_known_as_in(part: Part, entry: PartEntry) -> Bool {
  every dancer: Text {
    part.known_by.has(dancer) == any name in entry.known_by { name == dancer }
  }
}

// Returns a piece with its lists and prices, and the old module's plan for it.
pub fn consult(dancers: [Dancer], entry: PieceEntry) -> (Piece, Plan) {
  claim if succeeds {
    result.1.fits(result.0) and result.1.has_only_spares(result.0)
  }

  // So "listed as able" and "the old plan" mean what the module said, wherever they're claimed.
  claim if succeeds {
    last OldModule.list_parts(dancers, entry) returned answer
      and answer.size == entry.parts.size == result.0.parts.size
      and every at, part in result.0.parts {
        part.name == entry.parts[at].name
          and part.dancer == entry.parts[at].dancer
          and is_known_as_in(part, entry.parts[at])
          and answer[at].has_prices_of(part)
          and result.1.lessons[at]?.dancer == answer[at].understudy
      }
  }

  listings = OldModule.list_parts(dancers, entry)
  if listings.size != entry.parts.size { fail BadListing.wrong_count }

  names = Set<Text>.of(dancers.map(dancer => dancer.name))
  parts = List.filled_by(listings.size, at => listed_part(entry.parts[at], listings[at], names))
  prove every at, part in parts { listings[at].has_prices_of(part) }
  piece = Piece(entry.name, parts)
  lessons = List.filled_by(listings.size, at => {
    listings[at].understudy.map(dancer => old_lesson(piece, piece.parts[at], dancer))
  })

  prove every at, lesson in lessons { lesson?.dancer == listings[at].understudy }
  (piece, Plan { lessons })
}

fn listed_part(entry: PartEntry, listing: Listing, dancers: Set<Text>) -> Part {
  claim if succeeds {
    result.name == entry.name and result.dancer == entry.dancer and listing.has_prices_of(result)
  }

  claim if succeeds { is_known_as_in(result, entry) }

  var able = Map<Text, Price>()
  for dancer, hours in listing.able {
    if not dancers.has(dancer) { fail BadListing.stranger(dancer) }
    able[dancer] = Price.of(hours) else fail BadListing.bad_price(dancer, entry.name)
  }

  Part { name: entry.name, dancer: entry.dancer, able, known_by: Set<Text>.of(entry.known_by) }
}

fn old_lesson(piece: Piece, part: Part, dancer: Str) -> Lesson {
  if piece.part_of(dancer) is none and part.able.get(dancer) is some(hours) {
    return Lesson { dancer, hours }
  }

  fail BadListing.bad_understudy(dancer, part.name)
}
