import matrixlit { Limits, Matrix, ParseError, Shape, parse }
import ./helpers { refusal_of }

expect refusal_of("1:11", Limits { max_work: 10 })
  == "<1:11> this takes too much work (max_work is 10)"

test "steps that are each within the size limit can't add up without bound" {
  names: Map<Text, Matrix> = Map.of_pairs([("A", parse("1:100"))])
  text = each(
    "[{"1:100 ".repeat(11)}]",
    "[{"A ".repeat(11)}]",
    "[{"1e999 ".repeat(20)}]",
    "A{"'".repeat(10)}",
    "A{"+1".repeat(10)}",
    "{"-(".repeat(10)}A{")".repeat(10)}",
    "A'*A",
    "A+1e999",
    "1e999:1e999+99",
    "1^1e999",
    // These have rows to make or zeros to fill in, but nothing to calculate.
    "A'*(1:0){"+1".repeat(10)}",
    "A'*(1:0)*((1:0)'*A)",
  )

  _ = parse(text, names)
  expect parse(text, names, Limits { max_work: 1_000 }) fails ParseError {
    problem: :too_much_work(1_000),
    ..,
  }
}

test "the default limits leave room to work on the largest matrix" {
  expect parse("[-(1:1e5)/3 + 1]'").shape() == Shape { rows: 100_000, columns: 1 }
}
