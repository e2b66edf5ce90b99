// The toy console's data, and the statements that read and change it.

import unicode
import ./expressions { Scope, Value, evaluate, find_column, holds }
import ./phrases { Phrase, SqlError }

type Row = List<Value>
type Table { columns: List<Text>, rows: List<Row> }
pub type Database { tables: Map<Text, Table> }

// Makes up a shop, with six orders for each customer.
pub fn Database.sample(customer_count: Int) -> Database {
  names = ["Ada", "Bo", "Cleo", "Dev", "Eun", "Femi", "Gus"]
  countries = ["US", "DE", "BR", "JP", "NG"]
  statuses = ["paid", "shipped", "paid", "pending", "shipped", "canceled"]
  var customers = Table { columns: ["id", "name", "country"], rows: [] }
  var orders = Table { columns: ["id", "customer_id", "status", "total"], rows: [] }
  for n in 0..customer_count {
    customers.rows.push([:number(n + 1), :text(names[n % 7]), :text(countries[n % 5])])
    for status in statuses {
      id = orders.rows.size + 1
      orders.rows.push([:number(id), :number(n + 1), :text(status), :number(5 + id * 37 % 200)])
    }
  }

  var tables = Map<Text, Table>()
  tables["customers"] = customers
  tables["orders"] = orders
  Database { tables }
}

pub fn Database.names(self) -> List<Text> { @tables.keys() }

pub fn Database.describe(self) -> Text {
  grid(["table", "columns"], @tables.map((name, found) => [name, found.columns.join(", ")]))
}

// Returns what the console prints. A statement that fails changes nothing.
pub fn Database.execute(edit self, take phrase: Phrase) -> Text {
  if phrase.eat("select") { return @select(phrase) }
  if phrase.eat("insert into") { return @find_table(phrase.name()).insert(phrase) }
  if phrase.eat("update") { return @find_table(phrase.name()).update(phrase) }
  if phrase.eat("delete from") { return @delete(phrase) }
  if phrase.eat("truncate table") or phrase.eat("truncate") {
    target = phrase.name()
    has_cascade = phrase.eat("cascade")
    phrase.need_end()
    @find_table(target).rows.clear()
    if has_cascade and @cascades_from(target) { @tables["orders"].rows.clear() }
    return "TRUNCATE TABLE"
  }

  phrase.need("drop table")
  name = only_name(phrase)
  if not @tables.has(name) { fail missing_table(name) }
  @tables.retain((other, _) => other != name)
  "DROP TABLE"
}

// The toy has one foreign key, by which an order refers to its customer, ON DELETE CASCADE.
pub fn Database.cascades_from(self, name: Str) -> Bool {
  name == "customers" and @tables.has("orders")
}

// The positions of that key's columns, in customers and in orders.
const id_column = 0
const customer_column = 1

fn belongs_to(order: Row, customers: Table) -> Bool {
  order[customer_column] is not :null
    and customers.rows.any(customer => customer[id_column] == order[customer_column])
}

// Counts the orders of the customers that pass this test.
pub fn Database.count_orders(self, condition: Phrase?) -> Size {
  customers = @find_table("customers").narrowed(condition)
  @find_table("orders").rows.count(order => belongs_to(order, customers))
}

fn Database.delete(edit self, take phrase: Phrase) -> Text {
  name = phrase.name()
  deleted = @find_table(name).delete(phrase)
  if @cascades_from(name) {
    @tables["orders"].rows.retain(order => not belongs_to(order, deleted))
  }

  "DELETE {deleted.rows.size}"
}

fn missing_table(name: Str) -> SqlError {
  SqlError { message: "relation \"{name}\" does not exist" }
}

fn Database.find_table(self, name: Str) -> edit Table fails SqlError {
  @tables.get(name) else fail missing_table(name)
}

fn only_name(take phrase: Phrase) -> Text {
  name = phrase.name()
  phrase.need_end()
  name
}

fn Database.select(self, take phrase: Phrase) -> Text {
  limit = phrase.cut_clause("limit")
  condition = phrase.cut_clause("where")
  source = match phrase.cut_clause("from") {
    some(from) => @find_table(only_name(from)).narrowed(condition)
    none => Table { columns: [], rows: [[]] }.narrowed(condition)
  }

  var result = source.project(phrase)
  if limit is some(expression) { result.rows.truncate(row_limit(expression)) }
  grid(result.columns, result.rows.map(row => row.map(value => value.shown())))
}

fn row_limit(expression: Phrase) -> Size {
  if evaluate(expression, Scope {}) is :number(number) and Size.of(number) is some(size) {
    return size
  }

  fail SqlError { message: "LIMIT must be a number of rows" }
}

fn Table.matches(self, row: Row, condition: Phrase?) -> Bool {
  if condition is some(test) { holds(test, Scope { columns: @columns, row }) } else { true }
}

fn Table.narrowed(self, condition: Phrase?) -> Table {
  Table { columns: @columns, rows: @rows.filter(row => @matches(row, condition)) }
}

fn Table.project(self, take list: Phrase) -> Table {
  if list.eat("*") {
    list.need_end()
    return self
  }

  items = list.items()
  columns = items.map(item => if item.peek() is some(:word(word)) { copy word } else { "?column?" })
  if list.has_keyword("count") {
    return Table { columns, rows: [items.map(item => evaluate(item, Scope { count: @rows.size }))] }
  }

  rows = @rows.map(row => items.map(item => evaluate(item, Scope { columns: @columns, row })))
  Table { columns, rows }
}

fn Table.insert(edit self, take phrase: Phrase) -> Text {
  names = if phrase.peek() is some(:symbol('(')) {
    phrase.list().map(item => only_name(item))
  } else {
    copy @columns
  }

  phrase.need("values")
  added = phrase.items().map(item => @new_row(names, item))
  @rows.extend(added)
  "INSERT 0 {added.size}"
}

fn Table.new_row(self, names: [Text], take phrase: Phrase) -> Row {
  values = phrase.list()
  phrase.need_end()
  if values.size != names.size {
    fail SqlError { message: "each row needs {names.size} values" }
  }

  var row = List.filled(@columns.size, Value.null)
  for at, name in names {
    row[find_column(@columns, name)] = evaluate(values[at], Scope {})
  }

  row
}

fn Table.update(edit self, take phrase: Phrase) -> Text {
  condition = phrase.cut_clause("where")
  phrase.need("set")
  var assignments = phrase.items(), targets = List<Size>()
  for edit assignment in assignments {
    targets.push(find_column(@columns, assignment.name()))
    assignment.need("=")
  }

  var rows = copy @rows, count = 0
  for at, row in @rows {
    if not @matches(row, condition) { continue }
    count += 1
    for index, column in targets {
      rows[at][column] = evaluate(assignments[index], Scope { columns: @columns, row })
    }
  }

  @rows = rows
  "UPDATE {count}"
}

// Returns the rows that were deleted.
fn Table.delete(edit self, take phrase: Phrase) -> Table {
  condition = phrase.cut_clause("where")
  phrase.need_end()
  deleted = @narrowed(condition)
  @rows = @rows.filter(row => not @matches(row, condition))
  deleted
}

// Lays the rows out as psql does.
pub fn grid(header: List<Text>, rows: List<List<Text>>) -> Text {
  var widths = header.map(name => unicode.display_width(name))
  for row in rows {
    for at, cell in row { widths[at] = max(widths[at], unicode.display_width(cell)) }
  }

  var lines: List<Text> = [
    grid_line(header, widths),
    widths.map(width => "-".repeat(width + 2)).join("+"),
  ]
  for row in rows { lines.push(grid_line(row, widths)) }
  "{lines.join("\n")}\n({rows.size.with_noun("row", "rows")})\n"
}

fn grid_line(cells: [Text], widths: [Int]) -> Text {
  var line = ""
  for at, cell in cells {
    line.add(" {cell}")
    if at < cells.size - 1 {
      line.add(" ".repeat(widths[at] - unicode.display_width(cell)) + " |")
    }
  }

  line
}
