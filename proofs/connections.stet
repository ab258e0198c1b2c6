// Why searching a region answers a question about a connection.

part of connections

// The rules that govern some of the region are those of the entries that could govern the
// connection.
spec fn has_same_rulings(airport: CompiledAirport, region: Region, connection: Connection) -> Bool {
  set = airport.set
  (any at in 0..set.rules.size { set.governs_some_of(at, region) })
    and (every at, rule in set.rules {
      if set.governs_some_of(at, region) {
        any trip: Trip {
          connection.could_be(trip, airport.listing)
            and airport.listing.says(trip, rule.id, rule.minutes())
        }
      }
    })
    and every trip: Trip {
      if connection.could_be(trip, airport.listing) {
        any at, rule in set.rules {
          set.governs_some_of(at, region) and airport.listing.says(trip, rule.id, rule.minutes())
        }
      }
    }
}

proof fn region_has_same_rulings(airport: CompiledAirport, region: Region, connection: Connection) {
  require every trip: Trip {
    if connection.could_be(trip, airport.listing) { region.has(airport.numbering.point(trip)) }
  }

  require every point: Point {
    if region.has(point) {
      any trip: Trip {
        connection.could_be(trip, airport.listing) and airport.numbering.point(trip) == point
      }
    }
  }

  claim has_same_rulings(airport, region, connection)

  prove region.has(region.corner())
}

pub proof fn alike_trips_get_one_ruling(
  book: Book,
  code: Code,
  listing: Listing,
  a: Trip,
  b: Trip,
) {
  require book.listing(code) == listing, a.can_exist(listing.hub), b.can_exist(listing.hub)
  require are_alike(a.inbound, b.inbound, listing.hub)
  require are_alike(a.outbound, b.outbound, listing.hub), a.date == b.date
  claim listing.governing(a) is some(entry) and listing.says(b, entry.id, listing.minutes(a))

  if book.airports.get(code) is some(airport) { alike_trips_share_a_point(airport.numbering, a, b) }
}
