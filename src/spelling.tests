// Which spellings are one name, in each place that a file has a name.
import ./examples { isolation_mistakes, lot_mistakes, lots_file }
import ./reading { read_isolations, read_lots }
import ./records { Name }

// What a name may be typed or pasted from, and what a person sees of it.
table Piece    | typed: Str | seen: Str {
  capital      | "P"        | "p"
  small        | "o"        | "o"
  accented     | "É"        | "é"
  hyphen       | "-"        | "-"
  straight     | "'"        | "'"
  opening      | "‘"        | "'"
  closing      | "’"        | "'"
  backtick     | "`"        | "`"
  prime        | "′"        | "′"
  double_curl  | "”"        | "”"
  space        | " "        | " "
  tab          | "\t"       | " "
  line_break   | "\r\n"     | " "
  no_break     | "\u{a0}"   | " "
  narrow_space | "\u{202f}" | " "
  wide_space   | "\u{3000}" | " "
  soft_hyphen  | "\u{ad}"   | ""
  zero_width   | "\u{200b}" | ""
  direction    | "\u{200e}" | ""
  order_mark   | "\u{feff}" | ""
  control      | "\u{1f}"   | ""
}

test "a name is known by the words that can be seen, in every column" (pieces: List<Piece>) {
  typed = "\"{pieces.map(piece => piece.typed).join("")}\""
  seen = pieces.map(piece => piece.seen).join("").words().list().join(" ")
  row = "{typed},{typed},{typed},{typed},,,,"
  isolation = "species,distance_m\n{typed},6\n"
  if seen.is_empty() {
    expect lot_mistakes(lots_file([
      "{typed},,bean,Pinto,,,,",
      "B,,{typed},Pinto,,,,",
      "C,,bean,{typed},,,,",
    ])).map(mistake => mistake.cut(' ').1 else "")
      == ["lot is blank", "species is blank", "variety is blank"]
    expect read_lots(lots_file(["A,{typed},bean,Pinto,,,,"]))[0].parents.is_empty()
    expect read_lots(lots_file(["A,\"B;{typed[1..]},bean,Pinto,,,,"]))[0].parents == [Name("B")]
    expect isolation_mistakes(isolation) == ["2: species is blank"]
  } else {
    [lot] = read_lots(lots_file([row])) else panic("there's one")
    expect lot.name.key == seen and lot.species.key == seen and lot.variety.key == seen
    expect lot.parents.map(parent => parent.key) == [seen]
    expect read_isolations(isolation).keys() == [seen]
  }
}

test "columns that differ in an apostrophe aren't repeats" {
  expect isolation_mistakes("species,distance_m,Jo's,Jo’s\npea,3,,\n").is_empty()
}
