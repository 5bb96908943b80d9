test "a list of transforms is applied from the right" {
  expect parse("translate(10) scale(2)")?.format() == "matrix(2 0 0 2 10 0)"
  expect parse(" scale (2,3),translate(10 1) ")?.format() == "matrix(2 0 0 3 20 3)"
  expect parse("rotate(90 5 5)")?.format() == "matrix(0 1 -1 0 10 0)"
  expect parse("skewX(45)")?.format() == "matrix(1 0 1 1 0 0)"
  expect parse("skewY(45)")?.format() == "matrix(1 1 0 1 0 0)"
  expect parse("matrix(1 0 0 1 3-4)")?.format() == "translate(3 -4)"
  expect parse("") == Matrix {}
}

test "a malformed or extreme transform isn't read" {
  expect parse(each("scale(1 2 3)", "scale(2", "scale(2),", "rotate(9deg)", "spin(1)")) is none
  expect parse(each("scale(0)", "scale(1 0)", "scale(1e30)", "skewX(90)")) is none
}

test "stretching and skewing are uneven" {
  expect parse(each("rotate(33) scale(3)", "scale(-2 2)", "scale(2 1) scale(1 2)"))?.is_even()
    == true
  expect parse(each("scale(1 1.00001)", "skewX(1)", "matrix(4 3 3 4 0 0)"))?.is_even() == false
}
