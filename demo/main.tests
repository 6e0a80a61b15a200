import system { FakeLog, FakeStdout }

test "the demo ends with the timetable that its steps describe" {
  var stdout = FakeStdout.new()
  code = with Console = edit stdout, Log = FakeLog.new() { main() }
  expect code == 0
  printed = stdout.out.utf8_lossy()
  expect printed.starts_with("Repaired row 2: added 1 blank cell at column 3\n")
  ending = """
    +---------+---------+---------+---------+
    | Time    | Hall    | Studio  | Garden  |
    +---------+---------+---------+---------+
    | 9:30    | Keynote |         |         |
    +---------+---------+---------+---------+
    | 10:00   |         |         |         |
    +---------+---------+---------+---------+
    | 11:00   | Panel, Q&A        | Picnic  |
    +---------+-------------------+---------+
    | 12:00   | Panel, Q&A        |         |
    +---------+-------------------+---------+
    Down leads to row 4, column 2: Panel, Q&A
    Left leads to row 3, column 0: 11:00
    Tab leads to row 3, column 3: Picnic
    Shift-Tab from the corner leads nowhere

    The garden can be dropped before columns [0, 1, 3, 4]

    It's moved beside the times, and the latest session comes first:
    +---------+---------+---------+---------+
    | Time    | Garden  | Hall    | Studio  |
    +---------+---------+---------+---------+
    | 12:00   |         | Panel, Q&A        |
    +---------+---------+-------------------+
    | 11:00   | Picnic  | Panel, Q&A        |
    +---------+---------+---------+---------+
    | 10:00   |         |         |         |
    +---------+---------+---------+---------+
    | 9:30    |         | Keynote |         |
    +---------+---------+---------+---------+

    The hall and the studio become one room at 9:30 and at 10:00:
    +---------+---------+---------+---------+
    | Time    | Garden  | Hall    | Studio  |
    +---------+---------+---------+---------+
    | 12:00   |         | Panel, Q&A        |
    +---------+---------+-------------------+
    | 11:00   | Picnic  | Panel, Q&A        |
    +---------+---------+-------------------+
    | 10:00   |         |                   |
    +---------+---------+-------------------+
    | 9:30    |         | Keynote           |
    +---------+---------+-------------------+
    """

  expect printed.ends_with("{ending}\n")
}
