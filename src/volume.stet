// Volumes of water, which are exact. The unit is whatever the input files use.
import unicode

// A count of millionths of the unit, so a round in megalitres is exact to the litre.
pub type Volume = Int where it >= 0

pub const unit = 1_000_000

// The smallest volume that the register accepts.
pub type Step = Int where it > 0

type Written = Decimal(6)

// Returns none for a negative number, and for one that would have to be rounded.
pub fn parse(text: Str) -> Volume? {
  written = try Written.read(text)
  Volume.of(written.units)
}

pub fn show(volume: Int) -> Text {
  claim if volume >= 0 { parse(result) == volume }
  claim not result.has(';') and not result.has('(')  // so it can be a share in a route
  claim is_bare_number(result)                       // so it can be a limit in a file
  claim never panics
  claim terminates

  // Only the full form is known to a proof, so the short one is read back.
  full = Written.units(volume).text()
  short = full.without_trailing_zeros()
  if Written.read(short)?.units == volume { short } else { full }
}

// Whether a text is one line with no spaces around it, and couldn't be taken for the word that
// means no limit.
pub spec fn is_bare_number(text: Str) -> Bool {
  unicode.trim(text) == text
    and not text.equals_no_case_ascii("unlimited")
    and not text.has('\n')
    and not text.has('\r')
}

expect parse("12.5") == 12_500_000
expect parse("0.000001") == 1
expect parse(each("", "-1", "0.0000001", "1,000", "ten", "9223372036855")) is none
expect show(12_500_000) == "12.5" and show(100_000_000) == "100" and show(0) == "0"

test "a volume reads back exactly" (volume: Volume) { expect parse(show(volume)) == volume }
