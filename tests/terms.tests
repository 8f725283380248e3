import big { Integer }
import floorsum { Fraction, Line }
import ./cases
import ./plain

test "a negative value rounds down, and not toward zero" {
  line = Line { slope: Fraction(-2, 3), offset: Fraction(1, 2) }
  expect line.term(1) == -1
  expect "{line.remainder(1)}" == "5/6"
}

test "with one denominator, a remainder is the usual one over that denominator" {
  line = Line { slope: Fraction(4, 10), offset: Fraction(2, 10) }
  expect "{line.remainder(3)} {line.remainder(2)}" == "4/10 0/10"
}

test "terms and remainders agree with big integers" {
  for case in cases.short_cases() {
    (line, x) = (case.line, case.from)
    expect Integer.from_i128(line.term(x)) == plain.term(line, x)

    remainder = line.remainder(x)
    expect Integer.from_i128(remainder.numerator).mul(plain.denominator(line))
      == plain.remainder(line, x).mul(Integer.from_i128(remainder.denominator))
  }
}

test "a remainder's denominator is the least common multiple of the line's two" {
  for case in cases.short_cases() {
    (a, b) = (case.line.slope.denominator, case.line.offset.denominator)
    expect case.line.remainder(case.from).denominator == i128(a) * (b / a.gcd(b))
  }
}
