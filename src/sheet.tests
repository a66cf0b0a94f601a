import random

fn parse(cell: Str, places: Int) -> Int? {
  SheetRow { line: 2, cells: [cell] }.amount(0, "x", places, 0, Int.max_value()) catch _ {
    return none
  }
}

expect parse("6.25", 3) == 6_250 and parse("6.250", 2) == 625 and parse("7", 0) == 7

test "nothing is rounded or guessed" {
  expect parse(each("1.005", "1.0001", "1,5", "", "five", "1 000", "NaN"), 2) is none
}

test "an amount reads back as it was written" (units: u32) {
  places = each(0..4)
  expect parse(amounts.fixed(units, places), places) == Int(units)
  expect parse(amounts.short(units, places), places) == Int(units)
}

// Turkish pairs i with İ, and ı with I.
fn turkish_upper(name: Str) -> Text { unicode.upper(name.replace("i", "İ")) }

fn turkish_lower(name: Str) -> Text {
  unicode.lower(unicode.nfc(name).replace("İ", "i").replace("I", "ı"))
}

fn expect_same_in_any_case(name: Str) {
  for spelling in [
    unicode.upper(name),
    unicode.lower(name),
    turkish_upper(name),
    turkish_lower(name),
    unicode.nfd(name),
    unicode.nfc(name),
  ] {
    expect is_same_name(spelling, name)
  }
}

test "every letter is the same name in capitals and in small letters" {
  for code in unicode.case_pairs() {
    if Char.of(u32(code)) is some(letter) { expect_same_in_any_case("{letter}") }
  }
}

// The accents include a dot above, which may come before or after one that's written below.
fn drawn_name(edit rng: random.Rng) -> Text {
  pieces = "I i İ ı í Ï į ị ﬁ z Ż ş Ğ ß Σ \u{301} \u{307} \u{323} \u{328}".words().list()
  var name = ""
  for _ in 0..rng.between(1, 6) { name.add(pieces[rng.below(pieces.size)]) }
  name
}

test "a name is the same in capitals and in small letters, Turkish or not" (seed: u64) {
  var rng = random.new(seed)
  for _ in 0..20 { expect_same_in_any_case(drawn_name(edit rng)) }
}

test "I, i, İ and ı are one letter, wherever they are in a name" (seed: u64) {
  var rng = random.new(seed)
  (before, after) = (drawn_name(edit rng), drawn_name(edit rng))
  for letter in ["I", "İ", "ı", "i\u{307}", "I\u{307}"] {
    expect is_same_name("{before}{letter}{after}", "{before}i{after}")
  }
}

test "any other accent makes another name" {
  names = "Rize Ríze Rìze Rîze Rïze Rįze Rịze Riże Rizė Ṙize Rí\u{307}ze Rze".words().list()
  expect Set.of(names.map(name => name_key(name))).size == names.size
  expect not is_same_name("Çay", "Cay") and not is_same_name("Of", "Öf")
}
