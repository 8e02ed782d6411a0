import system { FakeLog, FakeStdout }

const expected = """
  +        whole    int      decimal  float  date
  whole    whole    int      decimal  float  date
  int      int      int      decimal  float  date
  decimal  decimal  decimal  decimal  float  .
  float    float    float    float    float  .
  date     date     date     .        .      .

  Formulas
    int + float: float (int -> decimal ~> float, float)
    float + whole: float (float, whole -> float)
    date + whole: date (date, whole -> int)
    int / int: decimal (int -> decimal, int -> decimal)
    date + date: refused, as a special case forbids it

  In strict mode
    int + float: refused, as there's no kind that all the operands widen to

  A column with three kinds of cell
    decimal (int -> decimal, whole -> decimal, decimal)

  Audit
    nothing is ambiguous, and no grouping changes a result

  Audit of +, after adding count and long
    whole + count could be decimal or long
    int + count could be decimal or long
    count + whole could be decimal or long
    count + int could be decimal or long
    (whole + count) + decimal is refused, but whole + (count + decimal) is decimal
    (whole + count) + float is refused, but whole + (count + float) is float
    (whole + count) + long is refused, but whole + (count + long) is long
    24 triples in all
  """

test "the demo prints a table, some answers and two audits" {
  var stdout = FakeStdout.new()
  code = with Console = edit stdout, Log = FakeLog.new() { main() }
  expect code == 0
  expect stdout.out.utf8_lossy() == "{expected}\n"
}
