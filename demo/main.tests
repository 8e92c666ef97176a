test "each sample shows what its title says" {
  expect samples.map(sample => expansion_or_error(sample.1)) == [
    "(let (tmp_1 5) (let (tmp_2 0) (if tmp_2 tmp_2 tmp_1)))",
    "(let (list_1 1) (list list_1 list_1))",
    `error at offset 64: it{#1, #3} is unbound: it{#2, #3} also needs {#2}`,
  ]
}

test "two uses of one macro get different temporaries" {
  expect expansion_or_error("(macro (keep a) (let (tmp 1) (+ a tmp)) (keep (keep 0)))")
    == "(let (tmp_1 1) (+ (let (tmp_2 1) (+ 0 tmp_2)) tmp_1))"
}

test "a name that the user passes in binds the user's code, and not the template's" {
  expect expansion_or_error(
    "(macro (bind name body) (let (x 1) (let (name 2) (+ x body))) (bind x x))"
  ) == "(let (x_1 1) (let (x_2 2) (+ x_1 x_2)))"
}

test "a macro that a macro defines keeps the names that it was defined with" {
  source =
    "(macro (define name body) (let (x 1) (macro (name) x body)) (define get (let (x 2) (get))))"
  expect expansion_or_error(source) == "(let (x_1 1) (let (x_2 2) x_1))"
}

test "a keyword can be shadowed" {
  expect expansion_or_error("(let (let 1) (let 2))") == "(let (let_1 1) (let_1 2))"
}

test "a bad program is refused" {
  expect expansion_or_error("(let (x) x)") == "error at offset 5: expected (NAME VALUE)"
  expect expansion_or_error("(macro (f a) a (f))")
    == "error at offset 15: wrong number of arguments"
  expect expansion_or_error("(macro (f g) (g g) (f f))") fails TooDeep {}
}

test "a macro can't repeat a parameter" {
  expect expansion_or_error("(macro (f a b a) a (f 1 2 3))")
    == `error at offset 14: a{} is already a parameter`
}

test "a user's parameter and a template's can have the same spelling" {
  expect expansion_or_error("(macro (define p) (macro (f a p) (list a p) (f 1 2)) (define a))")
    == "(list 1 2)"
}

const too_large = "error at offset 0: the expansion is too large"

test "a runaway macro whose output doubles is stopped" {
  expect expansion_or_error("(macro (f g a) (+ a (g g (+ a a))) (f f 1))") == too_large
}

// Each macro doubles its argument for the one before, and m0 puts that in a template and drops it.
fn doubled_template(last: Int) -> Text {
  var body = "(m{last} 1)"
  for n in reverse 1..=last { body = "(macro (m{n} a) (m{n - 1} (+ a a)) {body})" }
  "(macro (drop a) 0 (macro (m0 a) (macro (t) (drop a) (t)) {body}))"
}

test "a huge template is stopped, even if the output would be tiny" {
  expect expansion_or_error(doubled_template(2)) == "0"
  expect expansion_or_error(doubled_template(40)) == too_large
}

fn doubled_sum(calls: Size) -> Text {
  "(macro (d a) (+ a a) {"(d ".repeat(calls)}1{")".repeat(calls)})"
}

test "a huge expansion is stopped, even if it would end" {
  var sum = "1"
  for _ in 0..12 { sum = "(+ {sum} {sum})" }
  expect expansion_or_error(doubled_sum(12)) == sum
  expect expansion_or_error(doubled_sum(30)) == too_large
}

// The call and its head are two steps, and each number is another.
test "a program may take 1,000,000 steps, and no more" {
  largest = "(list{" 1".repeat(999_998)})"
  expect expansion_or_error(largest) == largest
  expect expansion_or_error("(list{" 1".repeat(999_999)})") == too_large
}

test "a stray name after 10,000 macro uses gets a short message" {
  start = "(macro (or a b) (let (tmp a) (if tmp tmp b)) (list{" (or 1 2)".repeat(10_000)}"
  uses = List.filled_by(10_000, i => "(let (tmp_{i + 1} 1) (if tmp_{i + 1} tmp_{i + 1} 2))")
  expect expansion_or_error("{start}))") == "(list {uses.join(" ")})"

  message = `tmp{#1} is unbound: tmp{#2, #3} also needs {#2, #3}; tmp{#4, #5} also needs {#4, #5}; tmp{#6, #7} also needs {#6, #7}; tmp{#8, #9} also needs {#8, #9}; tmp{#10, #11} also needs {#10, #11}; and 9995 more`
  expect expansion_or_error("{start} tmp))") == "error at offset {start.size + 1}: {message}"
}
