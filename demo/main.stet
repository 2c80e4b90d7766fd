// A collector that prints what it would do to its table. The shop is an honest source, the kiosk
// puts ids in its fields' names, and the app sends nested events.
import accrete { Accepted, Policy, Rejected, Schema }

const events = [
  ("shop", `{"item":"tea","price":4}`),
  ("shop", `{"item":"jam","price":6}`),
  ("shop", `{"item":"bun","price":2.5}`),
  ("shop", `{"item":"egg","price":0.5}`),
  ("shop", `{"item":"pie","price":"free"}`),
  ("kiosk", `{"item":"tea","u1":1,"u2":1,"u3":1}`),
  ("kiosk", `{"item":"jam","u1":2,"u2":2,"u3":2}`),
  ("kiosk", `{"item":"bun","session_5f3a9c0e7b21":1}`),
  ("kiosk", `{"u4":1,"u5":1,"u6":1,"u7":1,"u8":1}`),
  ("app", `{"item":"tea","ctx":{"os":{"name":"iOS"},"flags":{"f1":true}}}`),
  ("app", `{"item":"jam","ctx":{"ip":null,"os":{"name":"iOS"},"flags":{"f2":true}}}`),
  ("app", `{"item":"bun","ctx":{"os":{"name":"iOS"},"os.version":"17"}}`),
]

// A real collector does all of this in one transaction, and fails if that doesn't commit.
fn save(accepted: Accepted) {
  for name, change in accepted.changes {
    match change {
      :add(column_type) => Console.print("  add column {name} as {column_type.name}")
      :widen(column_type) => Console.print("  widen column {name} to {column_type.name}")
    }
  }

  for name, reason in accepted.reasons { Console.print("  divert {name}: {reason.name}") }
  for name in accepted.unopened { Console.print("  warn that {name} wasn't opened") }
  cells = accepted.row.cells.map((name, cell) => "{name}={cell.value().json()}")
  overflow = accrete.encode_record(accepted.row.overflow)
  opened = accrete.encode_opened(accepted.row.opened)
  Console.print("  insert ({cells.join(", ")}) with overflow {overflow} and opened {opened}")
}

fn main() {
  var schema = Schema.new(Policy {
    sightings: 2,
    quota: 2,
    max_overflow: 4,
    max_name: 16,
    depth: 2,
    whole: Set.of(["ctx.flags"]),
  })

  for (source, text) in events {
    Console.print("{source} sends {text}")
    _ = schema.accept_with(source, accrete.parse_record(text), save) catch Rejected(rejected) {
      Console.print("  rejected: {rejected}")
    }
  }
}
