// The numbers by which a player asks for a deal.
import unicode

pub const last = 999_999

// A save keeps a plain u32, since an older one may have a number that's outside this range.
pub type DealNumber = u32 where 1 <= it <= last

// Reads a number that a player has typed or pasted.
pub fn read(typed: Str) -> DealNumber? {
  spec digits = unicode.trim(typed).bytes
  spec is_in_digits = digits.size > 0 and digits.all(byte => byte is '0'..='9')
  claim (result is not none) == (is_in_digits and 1 <= value_of_digits(digits, 10) <= 999_999)
  claim if result is some(number) { number == value_of_digits(digits, 10) }

  DealNumber.of(try unicode.trim(typed).bytes.parse_digits(10))
}

// The deal that New dice goes on to.
pub fn after(number: u32) -> DealNumber {
  claim result == if number < 999_999 { number + 1 } else { 1 }
  claim result != number

  if number < last { number + 1 } else { 1 }
}

// Whichever deal the player is led to, its number can be typed to get back there.
pub proof fn can_be_typed(number: DealNumber) { claim read("{number}") == number }
