// A row as a database keeps it. This isn't in helpers.tests, which test/flood.stet can't import.

import accrete { Cell, ColumnType, Row, Value }

// The overflow and the opened names are JSON text.
pub data SavedRow { cells: Map<Text, Cell>, overflow: Text, opened: Text }

pub fn SavedRow.of(row: Row) -> SavedRow {
  SavedRow {
    cells: row.cells,
    overflow: accrete.encode_record(row.overflow),
    opened: accrete.encode_opened(row.opened),
  }
}

// A database keeps a json cell as text too, so that's also read again.
pub fn SavedRow.load(self) -> Row {
  var cells = Map<Text, Cell>()
  for name, cell in @cells {
    cells[name] = ColumnType.json.cell_for(Value.parse(cell.value().json())) else cell
  }

  Row { cells, overflow: accrete.parse_record(@overflow), opened: accrete.parse_opened(@opened) }
}

pub fn reloaded(row: Row) -> Row { SavedRow.of(row).load() }
