// Compares the whole path from CSV text to report with a slow model that's written from the spec's
// words.
import shlex
import time { Date }
import server/scenarios { CommandResult, run_command, write_file }
import ./assessment { Assessment, assess }
import ./collection { Collection }
import ./drafts {
  Bag, Blanks, BloomDays, Caging, Day, Draft, Limit, Number, Row, Species, Spelling, Stretch,
  Variety, WholeMeters, blank_dates, blank_end, blank_start, date_text, lot_name, meters_text,
  no_blanks, unidentified,
}
import ./examples { isolation, lots_file }
import ./main
import ./reading
import ./report

fn Row.is_complete(self) -> Bool { @has_location() and @has_start() and @has_end() }

fn Row.may_bloom_on(self, day: Int) -> Bool {
  (not @has_start() or @start() <= day) and (not @has_end() or day <= @end())
}

// Every first and last day that the blanks could be filled with, from a day before any that a row
// has to a day after.
fn Row.possible_blooms(self) -> List<(Int, Int)> {
  var blooms = List<(Int, Int)>()
  for start in 0..=10 {
    for end in start..=10 {
      if (not @has_start() or start == @start()) and (not @has_end() or end == @end()) {
        blooms.push((start, end))
      }
    }
  }

  blooms
}

fn Row.must_bloom_on(self, day: Int) -> Bool {
  @possible_blooms().all(((start, end)) => start <= day <= end)
}

fn Row.is_caged(self, stretch: Stretch) -> Bool {
  match @caging {
    :blank | :no => false
    :yes => true
    :during(periods) =>
      periods.any(((a, b)) => min(Int(a), Int(b)) <= Int(stretch) <= max(Int(a), Int(b)))
  }
}

// When neither was in a cage that works.
fn Draft.open_stretches(self, a: Row, b: Row) -> List<Stretch> {
  Stretch.all.filter(
    stretch => not (@cage_works[a.species] and (a.is_caged(stretch) or b.is_caged(stretch)))
  )
}

fn Draft.limit(self, row: Row) -> Int? { @limits[row.species].millimeters }

// In square millimeters.
fn squared_gap(a: Row, b: Row) -> Int {
  (a.east() - b.east()).pow(2) + (a.north() - b.north()).pow(2)
}

fn day_number(text: Str) -> Int { (Date.parse(text) else panic("it's a date")).day_number() }

// The numbers of the days that bloom_days leaves to a planting with just one date.
fn Draft.allowed_days(self, row: Row) -> List<Int>? {
  most = try @bloom_days[row.species]
  if row.has_start() == row.has_end() { return none }
  (lone, step) = if row.has_start() { (row.start(), 1) } else { (row.end(), -1) }
  number = day_number(date_text(lone))
  List.filled_by(most, count => number + count * step)
}

// Whether bloom_days lets both plantings be in flower on one day of the stretch.
fn Draft.allows_both(self, a: Row, b: Row, stretch: Stretch) -> Bool {
  limited = [a, b].filter_map(row => @allowed_days(row))
  if limited.is_empty() { return true }
  (first, last) = (day_number(stretch.first), day_number(stretch.last))
  limited[0].any(day => first <= day <= last and limited.all(days => days.has(day)))
}

// Whether b's pollen may have reached a's seed.
fn Draft.may_have_had_pollen(self, a: Row, b: Row) -> Bool {
  is_far = a.has_location()
    and b.has_location()
    and @limit(a) is some(limit)
    and F64(squared_gap(a, b)).sqrt() > F64(limit)
  a.species == b.species
    and not a.bag.is_used
    and not is_far
    and @open_stretches(a, b).any(stretch => {
      [stretch.from, stretch.to].all(day => a.may_bloom_on(day) and b.may_bloom_on(day))
        and @allows_both(a, b, stretch)
    })
}

fn Draft.may_have_crossed(self, a: Row, b: Row) -> Bool {
  a.variety != b.variety and @may_have_had_pollen(a, b)
}

fn Draft.is_unidentified_pair(self, number: Int, other: Int) -> Bool {
  number != other
    and @rows[number].variety == unidentified
    and @rows[other].variety == unidentified
    and @may_have_had_pollen(@rows[number], @rows[other])
}

// Whether b would flag a whatever dates filled their blanks.
fn Draft.must_be_flagged(self, a: Row, b: Row) -> Bool {
  open = @open_stretches(a, b)
  a.has_location()
    and b.has_location()
    and @limit(a) is not none
    and @may_have_crossed(a, b)
    and a.possible_blooms().all(((start, end)) => {
      b.possible_blooms().all(((other_start, other_end)) => {
        open.any(stretch => {
          max(start, other_start) <= stretch.from and stretch.to <= min(end, other_end)
        })
      })
    })
}

fn Draft.listed_parents(self, number: Int) -> List<Int> {
  Set.of(@rows[number].parent_list()).keys().filter(parent => parent < @rows.size)
}

fn Draft.ancestors(self, number: Int) -> Set<Int> {
  var found = Set.of(@listed_parents(number))
  for _ in @rows {
    for ancestor in found.keys() { found.extend(@listed_parents(ancestor)) }
  }

  found
}

fn Draft.is_suspect(self, number: Int) -> Bool {
  row = @rows[number]
  @rows.any(other => @must_be_flagged(row, other)) or @listed_parents(number).any(parent => {
    @rows[parent].species != row.species or @rows[parent].variety != row.variety
  })
}

// The other lots among its parents that were still to finish on the day that it began to bloom.
fn Draft.unfinished_parents(self, number: Int) -> List<Int> {
  row = @rows[number]
  @listed_parents(number).filter(parent => {
    parent != number
      and row.has_start()
      and @rows[parent].has_end()
      and row.start() <= @rows[parent].end()
  })
}

// The other unidentified lots of its species that an unidentified lot was sown from.
fn Draft.unidentified_parents(self, number: Int) -> List<Int> {
  row = @rows[number]
  if row.variety != unidentified { return [] }
  @listed_parents(number).filter(parent => {
    parent != number
      and @rows[parent].variety == unidentified
      and @rows[parent].species == row.species
  })
}

fn Draft.is_beyond_doubt(self, number: Int) -> Bool {
  row = @rows[number]
  row.is_complete()
    and @limit(row) is not none
    and row.parent_list().all(parent => parent < @rows.size)
    and @unfinished_parents(number).is_empty()
    and @unidentified_parents(number).size < 2
    and not @ancestors(number).has(number)
    and not @rows.any(other => @may_have_crossed(row, other))
    and every other in 0..@rows.size { not @is_unidentified_pair(number, other) }
}

fn Draft.expected_grade(self, number: Int) -> Str {
  if @ancestors(number).has(number) { return "ERROR" }
  family = @ancestors(number).keys() + [number]
  if family.any(member => @is_suspect(member)) { return "FLAGGED" }
  if family.all(member => @is_beyond_doubt(member)) { "CLEAN" } else { "UNKNOWN" }
}

// ## What the report should say

fn Draft.kind(self, number: Int) -> Text {
  "{@rows[number].variety_name()} ({@rows[number].species_name()})"
}

fn Draft.with_variety(self, number: Int) -> Text {
  "{@name(number)} ({@rows[number].variety_name()})"
}

fn Draft.heading(self, number: Int) -> Text {
  var words = List<Text>()
  if @rows[number].bag.is_used { words.push("bagged") }
  if @rows[number].caging is :yes | :during(_) { words.push("caged") }
  ending: Text = if words.is_empty() { "" } else { " [{words.join(", ")}]" }
  "{@expected_grade(number).pad_end(7)}  {@name(number)}  {@kind(number)}{ending}"
}

fn Draft.flag_reasons(self, number: Int) -> List<Text> {
  row = @rows[number]
  var reasons = List<Text>()
  for parent in @listed_parents(number) {
    if @rows[parent].species != row.species or @rows[parent].variety != row.variety {
      reasons.push("was sown from {@name(parent)}, which is {@kind(parent)}")
    }
  }

  for at, other in @rows {
    if not @must_be_flagged(row, other) { continue }
    days = List
      .filled_by(9, index => index + 1)
      .filter(day => row.must_bloom_on(day) and other.must_bloom_on(day))
      .map(day => date_text(day))
    span = if days.size == 1 { "on {days[0]}" } else { "{days[0]} to {days[days.size - 1]}" }
    gap = ((4 * squared_gap(row, other)).isqrt() + 1) / 2  // to the nearest millimeter
    limit = @limit(row) else panic("a flag needs a distance")
    reasons.push(
      "grew {meters_text(gap)} m from {@with_variety(at)}, within {meters_text(limit)} m; both bloomed {span}"
        + @cage_ending(row, other)
    )
  }

  reasons
}

fn day_count(stretch: Stretch) -> Int { day_number(stretch.last) - day_number(stretch.first) + 1 }

fn Draft.cage_ending(self, a: Row, b: Row) -> Text {
  shared = Stretch.all.filter(stretch => {
    [stretch.from, stretch.to].all(day => a.must_bloom_on(day) and b.must_bloom_on(day))
  })

  if not shared.any(stretch => a.is_caged(stretch) or b.is_caged(stretch)) { return "" }
  if not @cage_works[a.species] { return "; a cage counts only where cage_works is yes" }
  open = @open_stretches(a, b).filter(stretch => shared.has(stretch))
  "; neither was caged on {open.sum(day_count)} of those days, first on {open[0].first}"
}

// The loop itself follows this. Any of the shortest will do, so it's checked by itself.
const loop_reason = "is its own ancestor: "

fn Draft.doubt_reasons(self, number: Int) -> List<Text> {
  row = @rows[number]
  var reasons = List<Text>()
  if @ancestors(number).has(number) { reasons.push(loop_reason) }
  if not row.has_location() { reasons.push("has no location") }
  if not row.has_start() { reasons.push("has no date for the start of its bloom") }
  if not row.has_end() { reasons.push("has no date for the end of its bloom") }
  if @limit(row) is none {
    reasons.push("has no isolation distance for its species, {row.species_name()}")
  }

  for parent in Set.of(row.parent_list()) {
    if parent >= @rows.size {
      reasons.push("was sown from {row.lot_name(parent)}, which isn't in the records")
    }
  }

  for parent in @unfinished_parents(number) {
    start = date_text(row.start())
    end = date_text(@rows[parent].end())
    reasons.push("began to bloom on {start}, but its parent {@name(parent)} bloomed until {end}")
  }

  if @unidentified_parents(number) is [a, b, ..] {
    reasons.push("was sown from both {@name(a)} and {@name(b)}: the variety of neither is known")
  }

  for at, other in @rows {
    if @may_have_crossed(row, other) and not @must_be_flagged(row, other) {
      reasons.push("may have bloomed near {@with_variety(at)}: too little is recorded to tell")
    }

    if @is_unidentified_pair(number, at) {
      reasons.push("may have crossed with {@name(at)}: the variety of neither is known")
    }
  }

  reasons
}

// The fewest generations from a lot up to each of its ancestors, and 0 to itself.
fn Draft.generations(self, number: Int) -> Map<Int, Int> {
  var found = Map.of_pairs([(number, 0)])
  for generation in 1..=@rows.size {
    for lot in found.keys() {
      for parent in @listed_parents(lot) { _ = found.get_or_insert(parent, generation) }
    }
  }

  found
}

// Goes through a report, and checks every line of it. Where two chains are equally short, either
// is accepted.
type Reader { draft: Draft, lines: List<Text>, reasons: Map<Text, List<List<Text>>>, at: Int = 0 }

fn Reader.new(draft: Draft, text: Str) -> Reader {
  var reasons = Map<Text, List<List<Text>>>()
  reasons["flag"] = List.filled_by(draft.rows.size, number => draft.flag_reasons(number))
  reasons["doubt"] = List.filled_by(draft.rows.size, number => draft.doubt_reasons(number))
  Reader { draft, lines: text.lines().map(line => copy line), reasons }
}

fn Reader.next(edit self) -> Text {
  @at += 1
  @lines.get(@at - 1) else "(the end of the report)"
}

fn Reader.is_done(self) -> Bool { @at == @lines.size }

// Checks that each lot in the text is a parent of the one before.
fn Reader.real_chain(self, text: Str) -> List<Int> {
  names = List.filled_by(@draft.rows.size, number => @draft.name(number))
  chain = text.split_text(" <- ")
    .map(name => names.find_where(own => own == name) else panic("no lot is named {name}"))
  expect chain.size > 1
  for at in 1..chain.size {
    expect @draft.rows[chain[at - 1]].parent_list().has(chain[at])
  }

  chain.map(number => Int(number))
}

// The chain on the next line, if that's one for this risk.
fn Reader.peek_chain(self, risk: Str) -> List<Int>? {
  @real_chain(try (try @lines.get(@at)).strip_prefix("  inherits a {risk}: "))
}

fn Reader.check_reasons(edit self, number: Int, risk: Str, indent: Str, most: Int) {
  reasons = copy @reasons[risk][number]
  for reason in reasons.first_items(most) {
    line = @next()
    expected = "{indent}{@draft.name(number)} {reason}"
    if reason == loop_reason and line.strip_prefix(expected) is some(rest) {
      chain = @real_chain(rest)
      ways_back =
        @draft.listed_parents(number).filter_map(parent => @draft.generations(parent).get(number))
      expect chain[0] == number and chain.last() == number and ways_back.min() == chain.size - 2
    } else {
      expect line == expected
    }
  }

  if reasons.size > most {
    noun = if reasons.size == most + 1 { "reason" } else { "reasons" }
    expect @next() == "{indent}and {reasons.size - most} more {noun}, which --lot lists"
  }
}

// The lot or its ancestors that have reasons for the risk, with the generations up to each.
fn Reader.sources(self, number: Int, risk: Str) -> Map<Int, Int> {
  var sources = @draft.generations(number)
  sources.retain((lot, _) => not @reasons[risk][lot].is_empty())
  sources
}

fn Reader.check_entry(edit self, number: Int) {
  expect @next() == @draft.heading(number)
  for risk in ["flag", "doubt"] {
    @check_reasons(number, risk, "  ", 3)
    if risk == "doubt" and @draft.ancestors(number).has(number) { continue }

    for parent in @draft.listed_parents(number) {
      nearest = @sources(parent, risk).values().min() else continue
      if @peek_chain(risk) is some(chain) and chain[1] == parent {
        source = chain[chain.size - 1]
        expect chain[0] == number and not chain[1..].has(number) and chain.size - 2 == nearest
        expect @sources(parent, risk).has(source)
        _ = @next()
        @check_reasons(source, risk, "    ", 3)
      } else {
        // A chain may only be left out if a shortest one comes back through the lot itself.
        way_back = @draft.generations(parent).get(number) else panic("lot {number} lacks a chain")
        expect @sources(number, risk).values().min() == nearest - way_back
      }
    }
  }
}

fn Reader.check_history(edit self, number: Int) {
  expect @next() == @draft.heading(number)
  for risk in ["flag", "doubt"] {
    @check_reasons(number, risk, "  ", Int.max_value())

    var unseen = @sources(number, risk)
    _ = unseen.swap_remove(number)
    while @peek_chain(risk) is some(chain) {
      source = chain[chain.size - 1]
      expect chain[0] == number and unseen.values().min() == chain.size - 1
      expect unseen.swap_remove(source) == chain.size - 1
      _ = @next()
      @check_reasons(source, risk, "    ", Int.max_value())
    }

    expect unseen.is_empty()
  }
}

// ## The tests

fn assess_draft(draft: Draft) -> Assessment {
  assess(
    Collection(
      reading.read_lots(draft.lots_text()),
      reading.read_isolations(draft.isolation_text()),
    )
  )
}

fn check_against_model(draft: Draft) {
  assessment = assess_draft(draft)
  var text = ""
  for number in 0..draft.rows.size {
    text.add(report.entry(assessment, number))
    report.history(assessment, number, piece => text.add(piece))
  }

  var reader = Reader(draft, text)
  for number in 0..draft.rows.size {
    reader.check_entry(number)
    reader.check_history(number)
  }

  expect reader.is_done()
}

test "every line of a report matches the model, for any records" (draft: Draft) {
  check_against_model(Draft { ..draft, rows: draft.rows.first_items(8) })
}

// Those records mostly have loops and mixed blends, which outrank what else there is to find.
fn well_kept(rows: [Row], limit: Limit, spelling: Spelling) -> Draft {
  var tidy = List<Row>()
  for row in rows {
    is_fit = tidy.map(earlier => earlier.variety == row.variety)
    parents =
      row.parent_list().filter(parent => is_fit.get(parent) == true).map(parent => Number(parent))
    tidy.push(Row { ..row, species: 1, parents: (parents.get(0), parents.get(1)) })
  }

  Draft { rows: tidy, limits: [:far, limit, :zero], spelling, cage_works: [false, true, false] }
}

test "every line of a report matches the model, for well-kept pedigrees" (
  rows: [Row; 8],
  limit: Limit,
  spelling: Spelling,
) {
  check_against_model(well_kept(rows, limit, spelling))
}

// With dates drawn at random, most lots bloom before a parent, and few are left to be clean or just
// to pass a doubt on. This gives each lot a day that's later than its parents', unless it's in a
// loop.
fn in_generations(draft: Draft) -> Draft {
  rows = List.filled_by(draft.rows.size, number => {
    day = Day(1 + draft.ancestors(number).size)
    Row { ..draft.rows[number], days: (day, day) }
  })

  Draft { ..draft, rows }
}

test "every line of a report matches the model, for pedigrees with possible dates" (
  rows: [Row; 8],
  limit: Limit,
  spelling: Spelling,
) {
  check_against_model(in_generations(well_kept(rows, limit, spelling)))
}

fn expected_exit_code(grades: [Text]) -> Int {
  if grades.has("ERROR") {
    2
  } else if grades.has("FLAGGED") or grades.has("UNKNOWN") {
    1
  } else {
    0
  }
}

test "the command's whole output and exit code match the model" (
  any_draft: Draft,
  is_well_kept: Bool,
  asked: Number,
) with scenarios {
  set_time_limit(120s)
  rows = any_draft.rows.first_items(8)
  draft = if is_well_kept {
    well_kept(rows, any_draft.limits[0], any_draft.spelling)
  } else {
    Draft { ..any_draft, rows }
  }

  grades: List<Text> = List.filled_by(rows.size, number => copy draft.expected_grade(number))
  scenarios.run(main.main, autostart: false, () => {
    write_file("lots.csv", draft.lots_text())
    write_file("isolation.csv", draft.isolation_text())
    all = run_command("lots.csv isolation.csv")
    var reader = Reader(draft, all.stdout)
    for number in 0..rows.size { reader.check_entry(number) }

    counts = ["error", "flagged", "unknown", "clean"].map(
      word => "{grades.count(grade => grade.lower_ascii() == word)} {word}"
    )
    expect reader.next() == ""
    expect reader.next()
      == "{rows.size} {if rows.size == 1 { "lot" } else { "lots" }}: {counts.join(", ")}"
    expect reader.is_done() and all.stderr == "" and all.exit_code == expected_exit_code(grades)

    name = lot_name(asked, draft.spelling)
    one = run_command(shlex.join(["lots.csv", "isolation.csv", "--lot", name]))
    if asked < rows.size {
      reader = Reader(draft, one.stdout)
      reader.check_history(asked)
      expect reader.is_done() and one.exit_code == expected_exit_code([grades[asked]])
    } else {
      expect one
        == CommandResult { exit_code: 2, stderr: "seedcheck: there's no lot named {name}\n" }
    }
  })
}

test "every line of a report matches the model, for every tangle of three lots" {
  set_time_limit(120s)
  choices: List<(Number?, Number?)> = [
    (none, none),
    (0, none),
    (1, none),
    (2, none),
    (0, 1),
    (2, 0),
    (1, 2),
  ]
  var rows = List<Row>()
  for _ in 0..3 {
    // A lot is clean far from the other variety, in doubt without a start, and crossed beside it.
    (x, blanks): (WholeMeters, Blanks) = each((-4, no_blanks), (-4, blank_start), (3, no_blanks))
    rows.push(Row {
      parents: choices[each(0..7)],
      variety: 0,
      x: (x, :exact),
      days: (1, 1),
      blanks,
    })
  }

  var draft = in_generations(Draft { rows, limits: [:six; 3] })
  draft.rows.push(Row { variety: 1, x: (4, :exact), days: (1, 9) })
  check_against_model(draft)
}

// In records that are drawn whole, few blends have nothing else to keep them from being clean.
test "a blend and its child match the model, for any two parents, named or not" {
  parents: (Number?, Number?) = (each(0, 1, 2, 7), each(0, 1, 2, 7))
  varieties: List<Variety> = List.filled_by(3, _ => each(0, unidentified))
  relative: Number? = each(none, 0)
  species: Species = each(0, 1)
  (bag, caging): (Bag, Caging) = each((:blank, :blank), (:yes, :yes))
  first = Row { variety: varieties[0], x: (0, :exact), days: (1, 1), bag, caging }
  rows: List<Row> = [
    first,
    Row { ..first, parents: (relative, none), species, variety: varieties[1], days: (2, 2) },
    Row { ..first, parents, variety: varieties[2], days: (3, 3), spelling: 1 },
    Row { ..first, parents: (2, none), variety: varieties[2], days: (4, 4) },
  ]
  check_against_model(Draft { rows, limits: [:six; 3], cage_works: [true; 3] })
}

// In records that are drawn whole, few plantings are near enough for their cages to matter.
test "two neighbors match the model, for any blooms, bags and cages" (
  pairs: [(Row, Row); 8],
  cage_works: Bool,
  bloom_days: BloomDays?,
) {
  for (a, b) in pairs {
    rows = [a, b].map(row => Row { ..row, parents: (none, none), species: 0 })
    check_against_model(Draft {
      rows,
      limits: [:far; 3],
      cage_works: [cage_works; 3],
      bloom_days: [bloom_days; 3],
    })
  }
}

// A bean, whose bloom is for `check_small_blooms` to choose.
fn bean(variety: Variety, x: WholeMeters, caging: Caging = :blank) -> Row {
  Row { variety, x: (x, :exact), days: (1, 1), caging }
}

// The row with each bloom that fits in four days, and each choice of dates left blank.
fn with_small_blooms(row: Row) -> List<Row> {
  var rows = List<Row>()
  for start in 1..=4 {
    for end in start..=4 {
      for blanks in [no_blanks, blank_start, blank_end, blank_dates] {
        rows.push(Row { ..row, days: (start, end), blanks })
      }
    }
  }

  rows
}

// Checks two beans with every pair of those blooms. Their isolation distance is 6 m.
fn check_small_blooms(
  ours: Row,
  theirs: Row,
  cage_works: Bool = false,
  bloom_days: BloomDays? = none,
) {
  for row in with_small_blooms(ours) {
    for other in with_small_blooms(theirs) {
      check_against_model(Draft {
        rows: [row, other],
        limits: [:six; 3],
        cage_works: [cage_works; 3],
        bloom_days: [bloom_days, none, none],
      })
    }
  }
}

test "an entry has just the overlap that the records show, and every blank, for all small blooms" {
  check_small_blooms(bean(0, 0), bean(1, 1))
}

test "two unidentified plantings match the model, for all small blooms, near and far" {
  check_small_blooms(bean(unidentified, -4), bean(unidentified, each(2, 3)))
}

test "two caged neighbors match the model, for all small blooms" {
  set_time_limit(120s)
  (ours, theirs): (Caging, Caging) = each(
    (:yes, :blank),
    (:during([(:day_2, :day_2), (:day_4, :day_4)]), :during([(:day_3, :day_3)])),
    (:during([(:before, :day_2)]), :during([(:day_4, :after_9)])),
    (:during([(:day_1, :day_3)]), :during([(:day_3, :day_9)])),
  )
  (variety, other_variety): (Variety, Variety) = each((0, 1), (unidentified, unidentified))
  check_small_blooms(bean(variety, 0, ours), bean(other_variety, 1, theirs), cage_works: true)
}

test "two neighbors match the model, for all small blooms and a short bloom_days" {
  set_time_limit(120s)
  most: BloomDays = each(1, 2)
  caging: Caging = each(:blank, :during([(:day_2, :day_3)]))
  (variety, other_variety): (Variety, Variety) = each((0, 1), (unidentified, unidentified))
  check_small_blooms(
    bean(variety, 0, caging),
    bean(other_variety, 1),
    cage_works: true,
    bloom_days: most,
  )
}

test "a damaged file is refused or reported, with no crash or hang" (position: u16, new_byte: u8?) {
  var input = lots_file([
    "A,,bean,\"Pinto, tall\",0,-1.5,2025-07-01,2025-07-31",
    "B,A;C,bean,Navy,3,0,2025-07-01,2025-07-31",
    "C,B,bean,Navy,,,,2025-07-31",
  ]).into_bytes()
  index = Int(position) % input.size
  if new_byte is some(byte) { input[index] = byte } else { input.truncate(index) }

  lots = reading.read_lots(input.utf8_lossy()) catch bad {
    expect not bad.mistakes.is_empty()
    return
  }

  assessment = assess(Collection(lots, reading.read_isolations(isolation)))
  for id in 0..assessment.collection.lots.size {
    expect not report.entry(assessment, id).is_empty()
  }
}
