// The code that shares a bicycle, such as "4456-5455-4332-3628". Its first fourteen symbols are the
// rows of its parts, size and paint in the catalog, and the last two catch typing mistakes.
import unicode
import url
import ../catalog/chassis { Brakes, Fork, Frame, Tires, Wheels }
import ../catalog/drivetrain { Cassette, Crankset, Derailleur, Levers }
import ../catalog/finishing { Extras, FrameSize, Handlebar, Paint, Saddle }
import ./build { Build }
import ./code_spec { differ_only_at, plain_sum, sums_agree, sums_tell_apart, weighted_sum }
import ./fit { Bike }

// It leaves out 0, 1, I, L and O, which are easily mistaken for each other.
const alphabet = "23456789ABCDEFGHJKMNPQRSTUVWXYZ"
pub const base = 31
pub const row_count = 14
pub const symbol_count = 16

pub type Digit = Int where 0 <= it < base

pub type CodeError =
  | strange_symbol
  | wrong_length(Int)
  | mistyped
  | unknown_part
  | parts_clash(Build)

pub fn encode(build: Build) -> Text { spell(digits_of(build)) }

// Capitals, dashes and spaces don't matter.
pub fn decode(text: Str) -> Bike {
  claim if succeeds { sums_agree(digits_in(text.bytes)) }

  digits = read_digits(text)
  if digits.size != symbol_count { fail CodeError.wrong_length(digits.size) }

  rows = digits[..row_count]
  if (digits[14], digits[15]) != check_digits(rows) { fail CodeError.mistyped }

  found = build_at(rows) else fail CodeError.unknown_part
  Bike.of(found) else fail CodeError.parts_clash(found)
}

// The code in a link to the page. Any other text is given back as it is.
pub fn within_link(text: Str) -> Text {
  // Words may have been pasted before the link, so any question mark could begin its query.
  for piece in text.split('?') {
    if url.find_param(piece.cut('#').0, "bike") is some(found) { return found }
  }

  text
}

pub proof fn restores_the_same_bike(bike: Bike) {
  claim decode(encode(bike)) succeeds and decode(encode(bike)) == bike
}

// A code that's wrong in just the places `one` and `other`, or in either, opens no bicycle at all.
pub proof fn refuses_two_wrong_symbols(bike: Bike, typed: Str, one: Int, other: Int) {
  spec meant = digits_in(encode(bike).bytes)
  spec given = digits_in(typed.bytes)

  require given != meant and differ_only_at(given, meant, one, other)

  claim not (decode(typed) succeeds)

  restores_the_same_bike(bike)
  if decode(typed) succeeds { sums_tell_apart(given, meant, one, other) }
}

fn digits_of(build: Build) -> List<Digit> {
  rows = rows_of(build)
  (plain, weighted) = check_digits(rows)
  rows + [plain, weighted]
}

fn rows_of(build: Build) -> List<Digit> {
  claim result.size == row_count and build_at(result) == build

  [
    Int(build.frame), Int(build.fork), Int(build.wheels), Int(build.tires), Int(build.brakes),
    Int(build.crankset), Int(build.cassette), Int(build.derailleur), Int(build.levers),
    Int(build.handlebar), Int(build.saddle), Int(build.extras), Int(build.size), Int(build.paint),
  ]
}

fn build_at(rows: [Digit]) -> Build? {
  require rows.size == row_count

  Build {
    frame: try Frame.all.get(rows[0]),
    fork: try Fork.all.get(rows[1]),
    wheels: try Wheels.all.get(rows[2]),
    tires: try Tires.all.get(rows[3]),
    brakes: try Brakes.all.get(rows[4]),
    crankset: try Crankset.all.get(rows[5]),
    cassette: try Cassette.all.get(rows[6]),
    derailleur: try Derailleur.all.get(rows[7]),
    levers: try Levers.all.get(rows[8]),
    handlebar: try Handlebar.all.get(rows[9]),
    saddle: try Saddle.all.get(rows[10]),
    extras: try Extras.all.get(rows[11]),
    size: try FrameSize.all.get(rows[12]),
    paint: try Paint.all.get(rows[13]),
  }
}

// Since the base is prime, these two sums notice any one or two wrong symbols.
fn check_digits(rows: [Digit]) -> (Digit, Digit) {
  proved require rows.size == row_count
  claim result.0 == plain_sum(rows, row_count) % base
    and result.1 == weighted_sum(rows, row_count) % base

  var plain: Digit = 0, weighted: Digit = 0
  for at, row in rows {
    invariant plain == plain_sum(rows, at) % base
    invariant (weighted + (row_count - at) * plain) % base == weighted_sum(rows, at) % base

    plain = (plain + row) % base
    weighted = (weighted + plain) % base
  }

  (plain, weighted)
}

fn spell(digits: [Digit]) -> Text {
  claim result.bytes.all(is_dash_or_digit) and digits_in(result.bytes) == digits

  var text = ""
  for at, digit in digits {
    if at > 0 and at % 4 == 0 { text.push('-') }
    text.push(symbol_for(digit))
  }

  text
}

fn read_digits(text: Str) -> List<Digit> {
  claim if text.bytes.all(is_dash_or_digit) { succeeds }
  claim if succeeds { result == digits_in(text.bytes) }

  for symbol in text.chars {
    if not is_allowed(symbol) { fail CodeError.strange_symbol }
  }

  digits_in(text.bytes)
}

fn digits_in(bytes: [u8]) -> List<Digit> { bytes.filter_map(digit_for) }

// Word processors and mail programs put in dashes, spaces and invisible marks of their own.
fn is_allowed(symbol: Char) -> Bool {
  if Int(symbol) < 128 and is_dash_or_digit(u8(Int(symbol))) { return true }

  symbol.is_space()
    or unicode.category(symbol) == :dash_punctuation
    or unicode.is_default_ignorable(symbol)
}

fn is_dash_or_digit(byte: u8) -> Bool { byte == '-' or digit_for(byte) is not none }

fn symbol_for(digit: Digit) -> u8 {
  claim result < 128 and digit_for(result) == digit

  alphabet[digit]
}

fn digit_for(byte: u8) -> Digit? {
  capital = if byte is 'a'..='z' { byte - 'a' + 'A' } else { byte }
  Digit.of(try alphabet.find(capital))
}
