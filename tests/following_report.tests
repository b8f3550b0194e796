// Follows every case of a generated table through the report's text.

import ../tablesplit { split }
import ./helpers/planted
import ./helpers/report_reader { check_report }

test "the printed tables give every answer, and mark just the rows that guess" (seed: u64) {
  made = planted.any_table(seed)
  check_report(split(made.original), made.specified)
}
