const third = recipe("A third", "y(x) = x / 3", "d", :places(2))
const tripled = recipe("Tripled", "z(y) = 3 * y", "d", :places(4))
const products = recipe("Products", "S(a, b) = Σ a * b", "", :figures(3))

fn number(n: Int) -> Quantity { whole("A number", n, "") }

test "a step uses its input as it was shown, and not the digits that were rounded away" {
  one_third = work(third, [number(1)])
  expect one_third.printed() == "0.33 d"
  expect work(tripled, [one_third]).printed() == "0.9900 d"
}

test "a sum adds up its formula over every row" {
  expect add_up(products, [[number(2), number(3)], [number(-4), number(5)]]).printed() == "−14.0"
}

test "a date is printed with its clock" {
  later = date_recipe("Later", "t(d) = 2450000 + d", :hjd)
  expect work(later, [number(1)]).printed() == "2450001.000000 HJD (UTC)"
}

test "a result leads back to a reading" {
  reading = given("Brightness", "9.75", :plain("mag"), :reading, "Line 4")
  total = add_up(products, [[number(2), number(3)], [number(4), work(third, [reading])]])
  expect path_to_source(total).map(step => step.printed()) == ["3.25 d", "9.75 mag"]
  expect path_to_source(reading).is_empty()
}
