fn stat_line(name: Str, state: Str, threads: Int) -> Text {
  "7 ({name}) {state} 3 7 1 0 -1 4194304 141 0 1 0 0 0 0 0 20 0 {threads} 0 11328 2990080 410\n"
}

test "a status is read whatever the process calls itself" (name: Text) {
  expect parse_status(stat_line("a) Z 1 ({name}", "S", 1))
    is some(Status { parent: 3, start: 11328, .. })
}

expect parse_status(stat_line("sort", "R", 1))?.name == "sort"
expect parse_status(stat_line("sort", "Z", 1)) is none
expect parse_status(stat_line("sort", "Z", 2)) is not none
expect parse_status("") is none

fn mode(flags: Str) -> OpenMode? { parse_open_mode("pos:\t0\nflags:\t{flags}\nino:\t5\n", 5) }

expect mode("0100000") == OpenMode { reads: true, writes: false, appends: false }
expect mode("0102001") == OpenMode { reads: false, writes: true, appends: true }
expect mode("02100002") == OpenMode { reads: true, writes: true, appends: false }
expect mode("012000000") is none
expect parse_open_mode("flags:\t00\nino:\t6\n", 5) is none
expect parse_open_mode("flags:\t00\n", 5) is not none
