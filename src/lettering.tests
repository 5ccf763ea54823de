expect parse("A12") == Name { letter: 1, number: "12" }
expect parse("010z") == Name { letter: 26, number: "10" }
expect parse("b00") == Name { letter: 2, number: "0" }
expect parse("C99999999999999999999") == Name { letter: 3, number: "99999999999999999999" }

test "a name has just one letter and one whole number" {
  expect parse(each("", "A", "12", "AB", "AA1", "1A1", "A-1", "+1A", "A1.5", "É1", "1é")) is none
}
