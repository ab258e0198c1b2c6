// Checks airports and their entries, and compiles them to rules that can be searched.

import ./core/regions { Area, Region }
import ./core/rules { Rule, RuleSet }
import ./entries { Airport, Code, Entry }
import ./importance { Importance }
import ./numbering { Numbering }
import ./problems { LoadError }

pub data CompiledAirport { numbering: Numbering, set: RuleSet }

pub fn compile(
  importance: Importance,
  airports: [Airport],
  all: [Entry],
) -> Map<Code, CompiledAirport> fails LoadError {
  var by_airport = Map<Code, List<Entry>>(), ids = Set<Text>()
  for airport in airports {
    if by_airport.has(airport.code) { fail :repeated_airport(airport.code) }
    by_airport[airport.code] = []
  }

  for entry in all {
    if entry.id.is_blank() { fail :blank_id(entry.airport) }
    if ids.has(entry.id) { fail :repeated_id(entry.id) }
    ids.add(entry.id)
    edit local = by_airport.get(entry.airport) else fail :unlisted_airport(entry.id, entry.airport)
    local.push(entry)
  }

  var compiled = Map<Code, CompiledAirport>()
  for airport in airports {
    local = by_airport.get(airport.code) else panic("each airport was given a list")
    compiled[airport.code] = compile_airport(importance, airport, local)
  }

  compiled
}

fn compile_airport(importance: Importance, airport: Airport, local: [Entry]) -> CompiledAirport
    fails LoadError {
  if airport.terminals.is_empty() { fail :no_terminals(airport.code) }
  if not local.any(entry => entry.conditions.is_empty()) { fail :no_default(airport.code) }

  numbering = Numbering.new(airport.terminals, local.map(entry => entry.conditions))
  rules = local.map(entry => Rule {
    id: entry.id,
    minutes: entry.minutes,
    rank: importance.rank(entry.conditions),
    area: Area { region: region_of(entry, numbering) },
  })

  CompiledAirport { numbering, set: RuleSet.new(rules) }
}

fn region_of(entry: Entry, numbering: Numbering) -> Region fails LoadError {
  numbering.region(entry.conditions) catch e { fail :unlisted_terminal(entry.id, e.terminal) }
}
