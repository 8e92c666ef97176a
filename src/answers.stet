// What a table answers and how it fails, with the messages that are printed.

part of names

// If the binder is an alias, `alias_of` is its original, and the value is that one's.
pub data Binding<Value: Owned + Copy> {
  binder: Identifier,
  value: Value,
  alias_of: Identifier? = none,
}

// A binding that isn't an alias is its own original.
pub fn Binding.original(self) -> Identifier { @alias_of else @binder }

pub data AlreadyBound { binder: Identifier }

AlreadyBound is Shown {
  fn text(self) -> Text { "{@binder} is already bound" }
}

pub data NotBound { binder: Identifier }

NotBound is Shown {
  fn text(self) -> Text { "{@binder} is not bound" }
}

// The binder can't be removed. `alias` is the first of its aliases, by name and then by marks.
pub data StillAliased { binder: Identifier, alias: Identifier }

StillAliased is Shown {
  fn text(self) -> Text { "{@binder} still has the alias {@alias}" }
}

// Without the binder, an imported module's names would lose their winner, or find another.
pub data StillNeeded { binder: Identifier }

StillNeeded is Shown {
  fn text(self) -> Text { "{@binder} is needed by an imported module" }
}

// How many bindings a message names. A macro that's used 10,000 times binds its `tmp` as often.
const max_named = 5

// Prints the first few items, and then `before_count` and how many are left out, if any are.
fn first_few<T: Shown>(items: [T], separator: Str, before_count: Str) -> Text {
  named = items.first_items(max_named).map(item => "{item}").join(separator)
  if items.size <= max_named { named } else { "{named}{before_count}{items.size - max_named} more" }
}

// The rivals are the candidates that no other candidate includes. The rest are merely shadowed.
// They're in order of their marks, which are compared oldest first.
pub data Ambiguous { reference: Identifier, rivals: List<Identifier> }

Ambiguous is Shown {
  fn text(self) -> Text {
    "{@reference} is ambiguous: it could be {first_few(@rivals, " or ", " or ")}"
  }
}

// A binding of the right name that isn't a candidate, since the reference lacks `missing`.
pub data NearMiss { binder: Identifier, missing: MarkSet }

NearMiss is Shown {
  fn text(self) -> Text { "{@binder} also needs {@missing}" }
}

// Every binding of the name is a near miss. Those with the fewest missing marks come first, and
// ties are in order of all their binders' marks, as rivals are.
pub data Unbound { reference: Identifier, near_misses: List<NearMiss> }

Unbound is Shown {
  fn text(self) -> Text {
    if @near_misses.is_empty() { return "{@reference} is unbound" }
    "{@reference} is unbound: {first_few(@near_misses, "; ", "; and ")}"
  }
}

pub type Lookup<Value: Owned + Copy> =
  | found(Binding<Value>)
  | ambiguous(Ambiguous)
  | unbound(Unbound)
