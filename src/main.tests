// These tests run the real main on a simulated machine.
import server/scenarios { CommandResult, run_command, write_file }
import ./examples { header, isolation, lots_file }

fn with_tool(scene: fn()) {
  scenarios.run(
    main,
    autostart: false,
    files: [("lots.csv", header), ("isolation.csv", isolation)],
    scene,
  )
}

fn check(rows: [Str]) -> CommandResult {
  write_file("lots.csv", lots_file(rows))
  run_command("lots.csv isolation.csv")
}

test "a flag and its chain are reported, with exit code 1" with scenarios {
  with_tool(() => {
    expect check([
      "D20,,squash,Delicata,0,0,2020-07-01,2020-08-15",
      "D21,D20,squash,Delicata,0,0,2021-07-01,2021-08-15",
      "A21,,squash,Acorn,300,400,2021-07-20,2021-08-30",
      "D22,D21,squash,Delicata,0,0,2022-07-01,2022-08-15",
    ])
      == CommandResult {
        exit_code: 1,
        stdout: """
          CLEAN    D20  Delicata (squash)
          FLAGGED  D21  Delicata (squash)
            D21 grew 500 m from A21 (Acorn), within 800 m; both bloomed 2021-07-20 to 2021-08-15
          FLAGGED  A21  Acorn (squash)
            A21 grew 500 m from D21 (Delicata), within 800 m; both bloomed 2021-07-20 to 2021-08-15
          FLAGGED  D22  Delicata (squash)
            inherits a flag: D22 <- D21
              D21 grew 500 m from A21 (Acorn), within 800 m; both bloomed 2021-07-20 to 2021-08-15

          4 lots: 0 error, 3 flagged, 0 unknown, 1 clean

          """,
      }
  })
}

test "the exit code is 0 only if every lot is clean" with scenarios {
  with_tool(() => {
    expect check([])
      == CommandResult { stdout: "\n0 lots: 0 error, 0 flagged, 0 unknown, 0 clean\n" }
    expect check(["A,,bean,Pinto,0,0,2020-07-01,2020-08-15"]).exit_code == 0
    expect check(["A,,bean,Pinto,0,0,2020-07-01,"]).exit_code == 1
  })
}

test "--lot reports on one lot, and the exit code is that lot's" with scenarios {
  with_tool(() => {
    write_file("lots.csv", lots_file([
      "A,,bean,Pinto,0,0,2020-07-01,2020-08-15", "B,A,bean,Pinto,,,2021-07-01,2021-08-15",
    ]))
    expect run_command("lots.csv isolation.csv --lot a")
      == CommandResult { stdout: "CLEAN    A  Pinto (bean)\n" }
    expect run_command("lots.csv isolation.csv --lot B")
      == CommandResult { exit_code: 1, stdout: "UNKNOWN  B  Pinto (bean)\n  B has no location\n" }
    expect run_command("lots.csv isolation.csv --lot C")
      == CommandResult { exit_code: 2, stderr: "seedcheck: there's no lot named C\n" }
  })
}

test "a second --lot is a bad command line, even with the same name" with scenarios {
  command = each(
    "lots.csv isolation.csv --lot A --lot C",
    "lots.csv isolation.csv --lot C --lot C",
    "--lot=A lots.csv isolation.csv --lot=C",
  )
  with_tool(() => {
    write_file("lots.csv", lots_file([
      "A,,bean,Red,0,0,2024-07-01,2024-07-31",
      "B,,bean,White,2,0,2024-07-01,2024-07-31",
      "C,,bean,Red,0,0,2025-07-01,2025-07-31",
    ]))
    refusal = run_command(command)
    expect refusal.exit_code == 2 and refusal.stdout == ""
    expect refusal.stderr.contains("--lot was given twice")
  })
}

test "two ditto marks don't hide the planting between them" with scenarios {
  with_tool(() => {
    write_file(
      "lots.csv",
      """
        lot,parents,species,variety,x_m,y_m,bloom_start,bloom_end,notes
        K,,bean,Kidney,50,0,2025-07-01,2025-07-31,a wet year
        A,,bean,Pinto,0,0,2025-07-01,2025-07-31,"
        B,,bean,Navy,1,0,2025-07-01,2025-07-31,"

        """,
    )
    expect run_command("lots.csv isolation.csv") == refusal_for_quotes("lots.csv", 3)
  })
}

fn refusal_for_quotes(file: Str, line: Int) -> CommandResult {
  CommandResult {
    exit_code: 2,
    stderr: "seedcheck: {file}, line {line}: a quoted cell has both a comma and a line break: "
      + "remove any stray quote marks, or put the cell on one line\n",
  }
}

test "two ditto marks don't give a species the next one's distance" with scenarios {
  with_tool(() => {
    write_file(
      "isolation.csv",
      "species,source,distance_m\nbean,handbook,6\nsquash,\",800\nlettuce,\",3\n",
    )
    expect check([
      "A,,squash,Delicata,0,0,2024-07-01,2024-07-31",
      "B,,squash,Zucchini,20,0,2024-07-01,2024-07-31",
    ]) == refusal_for_quotes("isolation.csv", 3)
  })
}

test "stray quotes hide no planting, in a spaced or short row, or after the header or a note"
    with scenarios {
  spaced = """
    garden, lot, parents, species, variety, x_m, y_m, bloom_start, bloom_end
    home, A, , bean, Red, 0, 0, 2024-07-01, 2024-07-31
    ", B, , bean, White, 2, 0, 2024-07-01, 2024-07-31
    ", C, A, bean, Red, 0, 0, 2025-07-01, 2025-07-31

    """
  short = """
    garden,lot,parents,species,variety,x_m,y_m,bloom_start,bloom_end,notes
    home,A,,bean,Red,0,0,2024-07-01,2024-07-31,from a packet
    ",B,,bean,White,2,0,2024-07-01,2024-07-31
    ",C,A,bean,Red,0,0,2025-07-01,2025-07-31,good year

    """
  after_header = """
    lot,parents,species,variety,x_m,y_m,bloom_start,bloom_end,"notes
    B,,bean,White,2,0,2024-07-01,2024-07-31,pods 6"
    A,,bean,Red,0,0,2024-07-01,2024-07-31,

    """
  after_note = """
    lot,notes,garden,parents,species,variety,x_m,y_m,bloom_start,bloom_end
    A,,home,,bean,Red,0,0,2024-07-01,2024-07-31
    B,"a
    b",",,bean,White,2,0,2024-07-01,2024-07-31
    C,,",A,bean,Red,0,0,2025-07-01,2025-07-31

    """
  (text, line) = each((spaced, 3), (short, 3), (after_header, 1), (after_note, 3))
  with_tool(() => {
    write_file("lots.csv", text)
    expect run_command("lots.csv isolation.csv") == refusal_for_quotes("lots.csv", line)
  })
}

test "a file that turns to zeros in the middle of a note is refused" with scenarios {
  with_tool(() => {
    write_file(
      "lots.csv",
      "{header.trim()},notes\nA,,bean,Red,0,0,2024-07-01,2024-07-31,from a " + "\u{0}".repeat(12),
    )
    expect run_command("lots.csv isolation.csv") == CommandResult {
      exit_code: 2,
      stderr: "seedcheck: lots.csv, line 2: the file has a zero byte, so it's damaged or isn't UTF-8\n",
    }
  })
}

test "zeros anywhere in either file get just one message, with the line of the first" (
  is_in_lots: Bool,
  has_bad_row: Bool,
  position: u8,
  length: u8,
) with scenarios {
  lots = "{header.trim()},notes\nA,,bean,Red,0,0,,,\"wet\nthen dry\"\n\nB,A,bean,Red,,,,,tall\n"
  distances = "source,species,distance_m\r\n\"a\rb\",bean,6\r\n,,\r\nhandbook,pea,3\r\n"
  (file, whole): (Str, Str) = if is_in_lots {
    ("lots.csv", lots)
  } else {
    ("isolation.csv", distances)
  }

  var damaged = concat([whole, if has_bad_row { "too,short\nunclosed,\"quote" } else { "" }])
  first = Int(position) % damaged.size
  for at in first..min(first + 1 + length, damaged.size) { damaged[at] = 0 }

  line = damaged[..first].split('\n').count()
  with_tool(() => {
    write_file(file, damaged)
    expect run_command("lots.csv isolation.csv") == CommandResult {
      exit_code: 2,
      stderr: "seedcheck: {file}, line {line}: the file has a zero byte, so it's damaged or isn't UTF-8\n",
    }
  })
}

test "a file that's missing or has mistakes is refused" with scenarios {
  with_tool(() => {
    expect run_command("gone.csv isolation.csv")
      == CommandResult { exit_code: 2, stderr: "seedcheck: gone.csv: no such file or folder\n" }

    write_file("bad.csv", "species,distance_m\nbean,-6\n")
    expect run_command("lots.csv bad.csv") == CommandResult {
      exit_code: 2,
      stderr: "seedcheck: bad.csv, line 2: distance_m is negative\n",
    }
  })
}
