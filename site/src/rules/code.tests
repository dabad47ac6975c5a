import unicode
import ./starters { Starter }

test "a code restores its bike, however it's typed" (starter: Starter) {
  written = encode(starter.bike)
  expect decode(written) == starter.bike
  expect decode(" {written.lower_ascii().replace("-", " ")}\n") == starter.bike
  expect decode(written.replace("-", "")) == starter.bike
}

test "a code that's copied out of a letter or a web page still opens" {
  copied = each("5646–4533–2345–34Y4", "5646-4533-2345-34Y4\u{a0}", "\u{200e}5646-4533-2345-34Y4")
  expect decode(copied) == Starter.tourer.bike
}

fn characters_in(ranges: List<Int>?) -> List<Char> {
  bounds = ranges else panic("Unicode has no such set")
  var found = List<Char>()
  for pair in bounds.chunks(2) {
    for point in pair[0]..=pair[1] { found.push(Char(point)) }
  }

  found
}

test "every dash, space and invisible mark in Unicode is skipped" {
  gaps = characters_in(unicode.category_ranges("Pd"))
    + characters_in(unicode.property_ranges("White_Space"))
    + characters_in(unicode.property_ranges("Default_Ignorable_Code_Point"))

  written = encode(Starter.tourer.bike)
  for gap in gaps {
    expect decode("{gap}{written.replace("-", "{gap}")}{gap}") == Starter.tourer.bike
  }
}

test "a stray capital or digit is never skipped, in any script" {
  written = encode(Starter.tourer.bike)
  for stray in characters_in(unicode.category_ranges(each("Lu", "Nd"))) {
    expect decode("{written}{stray}") fails _
  }
}

// People keep their codes, so these must go on meaning the same bicycles as the catalog grows.
test "the starters' codes never change" {
  expect Starter.all.map(starter => encode(starter.bike)) == [
    "4456-5455-4332-3628", "2272-5277-6222-32S7", "3323-2344-3242-35H5", "5646-4533-2345-34Y4",
    "6725-3632-7656-39DE", "7B9A-68B9-A532-339T", "8CBD-5AA9-A537-37S5", "9ECE-4744-8432-388A",
  ]
}

test "any one wrong symbol is noticed" {
  written = encode(Starter.tourer.bike).replace("-", "")
  for at in 0..written.size {
    for symbol in alphabet.chars {
      typed = "{written[..at]}{symbol}{written[at + 1..]}"
      if typed != written { expect decode(typed) fails CodeError.mistyped }
    }
  }
}

test "any two wrong symbols are noticed" (starter: Starter, one: (u8, Digit), other: (u8, Digit)) {
  var digits = digits_of(starter.bike)
  for (at, digit) in [one, other] { digits[Int(at) % symbol_count] = digit }
  if digits != digits_of(starter.bike) { expect decode(spell(digits)) fails CodeError.mistyped }
}

test "a code that can't be a bicycle says why" {
  expect decode("") fails CodeError.wrong_length(0)
  expect decode("{encode(Starter.gravel.bike)}2") fails CodeError.wrong_length(17)
  expect decode("vélo") fails CodeError.strange_symbol

  clashing = Starter.racer.bike.with_part(:tires(:fat_120))
  expect decode(encode(clashing)) fails CodeError.parts_clash(clashing)

  rows: List<Digit> = List.filled(row_count, 30)
  (plain, weighted) = check_digits(rows)
  expect decode(spell(rows + [plain, weighted])) fails CodeError.unknown_part
}

expect within_link("https://example.com/shop/?bike=AB-CD&from=mail#top") == "AB-CD"
expect within_link("Like my #1? https://example.com/?bike=AB-CD") == "AB-CD"
expect within_link("AB-CD") == "AB-CD"
