import ./entries { Field }
import ./samples { default_of, exception, from_carrier, from_terminal, zza }

fn load(all: [Entry], airports: [Airport] = [zza]) {
  _ = compile(Importance.of(Field.all) else panic("each field is there"), airports, all)
}

test "an airport is listed once, with terminals and a default" {
  load([default_of(60)])
  expect load([default_of(60)], [zza, zza]) fails :repeated_airport("ZZA")
  expect load([default_of(60)], [Airport { code: "ZZA", terminals: [] }]) fails :no_terminals("ZZA")
  expect load([exception("qx", 30, from_carrier("QX"))]) fails :no_default("ZZA")
}

test "an entry has an id of its own" {
  expect load([default_of(60), default_of(60)]) fails :repeated_id("default")
  expect load([default_of(60), exception(" ", 30, from_carrier("QX"))]) fails :blank_id("ZZA")
}

test "an entry's airport and terminals have to be listed" {
  expect load([default_of(60)], []) fails :unlisted_airport("default", "ZZA")
  expect load([default_of(60), exception("t", 30, from_terminal("4"))]) fails :unlisted_terminal(
    "t",
    "4",
  )
}
