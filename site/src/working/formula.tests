fn of_a_and_b(source: Str) -> F64 { evaluate(parse(source, ["a", "β₀"]), [12.0, 3.0]) }

test "operators bind as they do on paper" {
  expect of_a_and_b("a + β₀ * 2") == 18.0
  expect of_a_and_b("(a + β₀) * 2") == 30.0
  expect of_a_and_b("a - β₀ - 1") == 8.0
  expect of_a_and_b("a / β₀ / 2") == 2.0
  expect of_a_and_b("a / β₀ * 2") == 8.0
  expect of_a_and_b("-β₀^2 + a") == 3.0
}

test "functions take their angles in degrees" {
  expect of_a_and_b("sin(30)").is_near(0.5, 1e-12)
  expect of_a_and_b("cos(60)").is_near(0.5, 1e-12)
  expect of_a_and_b("asin(0.5)").is_near(30.0, 1e-12)
}

test "the other functions" {
  expect of_a_and_b("sqrt(a * β₀)") == 6.0
  expect of_a_and_b("abs(β₀ - a)") == 9.0
  expect of_a_and_b("round(2.4) + 10 * round(2.6)") == 32.0
  expect of_a_and_b("max(a, β₀) - max(1, β₀)") == 9.0
  expect of_a_and_b("mod(-a, 5)") == 3.0
}

test "a formula with a mistake is refused" {
  (source, mistake) = each(
    ("max(a, 1, 20)", Mistake.wrong_arguments),
    ("max(3)", Mistake.wrong_arguments),
    ("(a, 2)", Mistake.wrong_arguments),
    ("0)", Mistake.left_over),
    ("((a", Mistake.cut_short),
    ("((", Mistake.cut_short),
    ("a^(", Mistake.bad_power),
    ("f", Mistake.unknown_name),
    ("f(a)", Mistake.unknown_name),
  )
  expect of_a_and_b(source) fails found and found == mistake
}
