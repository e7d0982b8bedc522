type Space = Int where 0 <= it <= 3
type Digit = Int where 0 <= it <= 9
type Digits = List<Digit> where 1 <= it.size <= 4
type Groups = List<Digits> where it.size <= 3

const spaces: [Str; 4] = [" ", "\u{a0}", "\u{2009}", "\u{202f}"]

test "groups of digits are one number just when they're its thousands" (
  first: Digits,
  others: Groups,
  space: Space,
) {
  groups = ([first] + others).map(group => group.map(digit => "{digit}").join(""))
  are_thousands = first.size <= 3 and first[0] != 0 and others.all(group => group.size == 3)
  number = if others.is_empty() or are_thousands { groups.join("").to_int() } else { none }
  expect read_whole(groups.join(spaces[space])) == number
}

test read_whole {
  "1 250 000" => 1_250_000
  " +1 250 "  => 1250
  "007"       => 7
  "0 120"     => none
  "1000 120"  => none
  "1 250000"  => none
  "9  120"    => none
}
