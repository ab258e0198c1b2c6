// Why searching a region answers a question about a connection.

part of connections

// The rules that govern some of the region are those of the entries that could govern the
// connection.
spec fn has_same_rulings(airport: CompiledAirport, region: Region, connection: Connection) -> Bool {
  set = airport.set
  (any at in 0..set.rules.size { set.governs_some_of(at, region) })
    and (every at, rule in set.rules {
      if set.governs_some_of(at, region) {
        any trip: Trip {
          connection.could_be(trip, airport.listing)
            and airport.listing.says(trip, rule.id, rule.minutes)
        }
      }
    })
    and every trip: Trip {
      if connection.could_be(trip, airport.listing) {
        any at, rule in set.rules {
          set.governs_some_of(at, region) and airport.listing.says(trip, rule.id, rule.minutes)
        }
      }
    }
}

proof fn region_has_same_rulings(airport: CompiledAirport, region: Region, connection: Connection) {
  require every trip: Trip {
    if connection.could_be(trip, airport.listing) { region.has(airport.numbering.point(trip)) }
  }

  require every point: Point {
    if region.has(point) {
      any trip: Trip {
        connection.could_be(trip, airport.listing) and airport.numbering.point(trip) == point
      }
    }
  }

  claim has_same_rulings(airport, region, connection)

  prove region.has(region.corner())
}
