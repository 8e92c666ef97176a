// Expands a few programs that a naive expander would get wrong.

import ./expander { ExpandError }
import ./reader

const samples = [
  (
    "The template's tmp doesn't capture its user's.",
    "(macro (or a b) (let (tmp a) (if tmp tmp b)) (let (tmp 5) (or 0 tmp)))",
  ),
  (
    "The user's list doesn't capture the template's.",
    "(macro (twice a) (list a a) (let (list 1) (twice list)))",
  ),
  (
    "A user can't see the template's names, and is told why.",
    "(macro (with-it value body) (let (it value) body) (with-it 1 (+ it 2)))",
  ),
]

fn expansion_or_error(source: Str) -> Text {
  expander.expand(reader.parse(source)) catch ExpandError(error) {
    "error at offset {error.origin else panic("the reader gives every form an origin")}: {error.message}"
  }
}

fn main() {
  for (title, source) in samples {
    Console.print("{title}\n     {source}\n  => {expansion_or_error(source)}")
  }
}
