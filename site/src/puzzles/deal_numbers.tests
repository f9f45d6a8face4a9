test read {
  "1"                          => 1
  "999999"                     => 999_999
  " 007 "                      => 7
  "\t12\u{a0}"                 => 12
  "00000000000000000000000040" => 40
}

test "anything but a whole number from 1 to 999999, in digits, is refused" {
  blank = ["", " "]
  out_of_range = ["0", "000", "1000000", "4294967297", "18446744073709551617"]
  not_digits = ["-3", "+3", "2.5", "2.0", "1e3", "1 2", "1,000", "1_000", "0x10", "gx", "7²", "٧"]
  for typed in blank[..] + out_of_range + not_digits { expect read(typed) is none }
}

test "spaces around a number and zeros in front are ignored" (number: DealNumber, pads: [u8; 3]) {
  typed = " ".repeat(pads[0]) + "0".repeat(pads[1]) + "{number}" + " ".repeat(pads[2])
  expect read(typed) == number
}

test after {
  0               => 1
  1               => 2
  999_998         => 999_999
  999_999         => 1
  1_000_000       => 1
  u32.max_value() => 1
}
