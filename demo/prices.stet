// README.md's first example. A field earns a column, which then widens.
import accrete { Policy, Schema }

fn main() {
  var schema = Schema.new(Policy { sightings: 2, quota: 100 })
  for price in ["4", "6", "2.5", "0.5", `"free"`] {
    accepted = schema.accept("shop", accrete.parse_record(`{"price":` + price + `}`))
    Console.print(accrete.encode_record(accepted.row.rebuild()))
    for name, change in accepted.changes { Console.print("  change {name}: {change}") }
    for name, cell in accepted.row.cells { Console.print("  cell {name}: {cell.value().json()}") }
    for name, reason in accepted.reasons { Console.print("  overflow {name}: {reason.name}") }
  }
}
