// Why printing a group of digits at a time gives a number's decimal digits.

part of wide

spec fn words_value(words: [u64; 4]) -> Int {
  (Int(words[3]) << 192) + (Int(words[2]) << 128) + (Int(words[1]) << 64) + Int(words[0])
}

// The same, without the words below this one.
spec fn value_from(words: [u64; 4], at: Int) -> Int {
  match at {
    0 => words_value(words)
    1 => (Int(words[3]) << 128) + (Int(words[2]) << 64) + Int(words[1])
    2 => (Int(words[3]) << 64) + Int(words[2])
    3 => Int(words[3])
    else => 0
  }
}

// The most that can be left of a Wide once this many groups are taken off.
spec fn room_after(groups: Int) -> Int {
  match groups {
    0 => 1 << 255
    1 => 1 << 192
    2 => 1 << 129
    3 => 1 << 66
    else => 1 << 3
  }
}

// The groups are listed lowest first, and printed highest first.
spec fn group_texts(groups: [u64]) -> [u8] {
  highest = groups.last() else return []
  zero_padded(highest, group_digits) + group_texts(groups[..groups.size - 1])
}

proof fn split_group(leading: Int, group: Int) {
  require leading > 0, 0 <= group < group_size
  claim decimal(leading * group_size + group) == decimal(leading) + zero_padded(group, group_digits)

  split_digits(leading, group, group_digits)
}

proof fn split_digits(leading: Int, rest: Int, digits: Int) {
  require leading > 0, digits > 0, 0 <= rest < 10.power(digits)
  decreases digits
  claim decimal(leading * 10.power(digits) + rest) == decimal(leading) + zero_padded(rest, digits)

  if digits > 1 { split_digits(leading, rest / 10, digits - 1) }
}
