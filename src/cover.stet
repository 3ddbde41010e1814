// How much of a cell is under dry brush.

type Percent = Decimal(2)

// In hundredths of a percent.
pub type Cover = u16 where it <= 10_000

// Reads a percentage such as 37.25.
pub fn parse(word: [u8]) -> Cover? {
  percent = try Percent.read(try word.utf8())
  Cover.of(percent.units)
}

pub fn text(cover: Cover) -> Text { Percent.units(Int(cover)).text().without_trailing_zeros() }

test "every cover is read back as it's printed" {
  for cover in 0..=10_000 { expect parse(text(Cover(cover))) == Cover(cover) }
  expect [text(0), text(5), text(1250), text(10_000)] == ["0", "0.05", "12.5", "100"]
}

test "what isn't a percentage is refused, and never rounded" {
  expect parse(each("", ".", "-1", "100.01", "0.001", "x", "5%", "99999999999999999999")) is none
}
