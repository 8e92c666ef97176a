// Reads an S-expression as a fragment, whose atoms are numbers and whose origins are byte offsets.

import scan
import scopesets { Identifier, Syntax }

const word_characters = ascii_set_where(c => c is '!'..='~' and c != '(' and c != ')')

pub fn parse(text: Str) -> Syntax<Int> {
  var input = scan.new(text)
  form = parse_form(edit input)
  input.expect_end()
  form
}

fn parse_form(edit input: scan.Scanner) -> Syntax<Int> {
  max_depth 500

  _ = input.skip_to_token()
  origin = input.offset()
  if input.eat("(") {
    var children = List<Syntax<Int>>()
    while not input.eat_token(")") { children.push(parse_form(edit input)) }
    return Syntax.new(:group(children), origin)
  }

  word = input.eat_while(word_characters)
  if word.is_empty() { fail input.error("expected a name, a number or a list") }
  if word.to_int() is some(number) { return Syntax.new(:atom(number), origin) }
  Syntax.new(:identifier(Identifier(word)), origin)
}
