// Builds modules on top of one another at random, and compares them with a plain model. The model's
// marks say where they were made, so it never has to translate one.

import random
import ./helpers { id, mark, set }
import ./identifier { Identifier }
import ./marks { MarkSource }
import ./modules { Choice, Export, ForeignBinding, Module }
import ./names { AlreadyBound, NameTable, StillAliased, StillNeeded }

data PlainMark { maker: Int, number: Int }
data PlainName { name: Text, marks: List<PlainMark> }

data Entry {
  original: PlainName,

  // Each value is a name, and so stands for a template.
  value: PlainName?,
  is_loaded: Bool = false,

  // The other module's binding that it's an alias of, directly or through this one's own aliases.
  made_of: PlainName? = none,
}

// What an alias stands for in every importer, where each has its own built-in.
fn Entry.target(self) -> PlainName { @made_of else @original }

// A mark's position gives the number that the real table knows it by.
data Model {
  marks: List<PlainMark> = [],
  entries: Map<PlainName, Entry> = Map(),

  // All that's bound in the modules that it has imported.
  imported: Set<PlainName> = Set(),
}

fn Model.numbers(self, held: [PlainMark]) -> List<Int> {
  held.map(plain => 1 + (@marks.find(plain) else panic("the model has the mark")))
}

fn Model.real(self, plain: PlainName) -> Identifier { id(plain.name, @numbers(plain.marks)) }

fn Model.winner(self, reference: PlainName) -> PlainName? {
  candidates = @entries.keys().filter(binder => sees(reference, binder))
  candidates.first_where(binder => candidates.all(other => sees(binder, other)))
}

// The original that one of a library's bindings has here, if the library is loaded now.
fn Model.original_on_loading(self, library: Model, binder: PlainName) -> PlainName {
  if @entries.get(binder) is some(here) { return here.original }
  entry = library.entries[binder]
  if entry.value is not none { return binder }
  @original_on_loading(library, entry.target())
}

fn sees(reference: PlainName, binder: PlainName) -> Bool {
  reference.name == binder.name and binder.marks.all(held => reference.marks.has(held))
}

fn draw_name(edit rng: random.Rng, among: [PlainMark]) -> PlainName {
  drawn = List.filled_by(1 + rng.below(3), _ => among[rng.below(among.size)])
  held = Set.of(drawn).keys().sorted_by(plain => (plain.maker, plain.number))
  PlainName { name: ["x", "y", "z"][rng.below(3)], marks: held }
}

data Library { module: Module<Identifier>, model: Model, winners: List<PlainName> }

type Unit { maker: Int, source: MarkSource, table: NameTable<Identifier>, model: Model = Model {} }

fn Unit.fresh(edit self) {
  @model.marks.push(PlainMark { maker: @maker, number: @model.marks.size })
  expect @source.fresh() == mark(@model.marks.size)
}

fn Unit.own_marks(self) -> List<PlainMark> { @model.marks.filter(plain => plain.maker == @maker) }

// It nearly always has an own mark, or few units could be sealed.
fn Unit.draw_binder(self, edit rng: random.Rng) -> PlainName {
  loop {
    binder = draw_name(edit rng, @model.marks)
    if not @is_foreign(binder) or rng.below(40) == 0 { return binder }
  }
}

fn Unit.draw_alias(self, edit rng: random.Rng) -> PlainName? {
  aliases = @model.entries.filter((_, entry) => entry.value is none).keys()
  copy rng.choice(aliases)
}

fn Unit.is_foreign(self, binder: PlainName) -> Bool {
  not binder.marks.is_empty() and binder.marks.all(plain => plain.maker != @maker)
}

fn Unit.rebind(edit self, binder: PlainName, value: PlainName) {
  @model.entries[binder] = Entry { original: binder, value }
  _ = @table.rebind(@model.real(binder), @model.real(value))
}

fn Unit.alias(edit self, binder: PlainName, target: PlainName) {
  if @model.entries.has(binder) { return }
  entry = @model.entries[target]
  made_of = if entry.is_loaded { target } else { entry.made_of }
  @model.entries[binder] = Entry { original: entry.original, value: none, made_of }
  @table.alias(@model.real(binder), @model.real(target))
}

fn Unit.remove(edit self, binder: PlainName) {
  real = @model.real(binder)
  aliases = @model.entries.keys()
    .filter(other => other != binder and @model.entries[other].original == binder)
  if aliases.min_by(alias => (alias.name, @model.numbers(alias.marks).sorted())) is some(first) {
    alias = @model.real(first)
    expect @table.remove(real) fails StillAliased { binder: real, alias }
  } else if @model.imported.has(binder) {
    expect @table.remove(real) fails StillNeeded { binder: real }
  } else {
    expect @table.remove(real) succeeds
    @model.entries.swap_remove(binder)
  }
}

// Imports one export as the binder.
fn Unit.use(edit self, library: Library, chosen: Int, binder: PlainName) {
  var next = copy @model, expected_conversions = 0, conversions = 0
  for plain in library.model.marks { next.marks.push_unique(plain) }
  for arrival, entry in library.model.entries {
    next.imported.add(arrival)
    if next.entries.has(arrival) { continue }
    original = @model.original_on_loading(library.model, arrival)
    next.entries[arrival] = Entry { ..entry, original, made_of: entry.target(), is_loaded: true }
    if entry.value is not none { expected_conversions += 1 }
  }

  winner = library.winners[chosen]
  original = next.entries[winner].original
  _ = next.entries.get_or_insert(binder, Entry { original, value: none, made_of: winner })
  is_duplicate = next.entries[binder].original != original

  choices = [Choice { public_name: "{chosen}", local_name: binder.name }]
  under = set(@model.numbers(binder.marks))
  library.module.import_chosen(edit @source, edit @table, under, choices, (value, translation) => {
    conversions += 1
    translation.identifier(value)
  }) catch AlreadyBound(refusal) {
    expect is_duplicate and refusal.binder == @model.real(binder)
    for number in @model.marks.size..@source.issued_marks().size {
      @model.marks.push(PlainMark { maker: @maker, number })
    }

    return
  }

  expect not is_duplicate and conversions == expected_conversions
  @model = next
}

fn Unit.expect_as_modeled(self) {
  expect @source.issued_marks().size == @model.marks.size and @table.size() == @model.entries.size
  for binder, entry in @model.entries {
    expect @table.original(@model.real(binder)) == @model.real(entry.original)
    expect @table.get(@model.real(binder))
      == @model.entries[entry.original].value.map(value => @model.real(value))
  }
}

// Neither a module nor its importer captures the other's names.
fn Unit.expect_hygiene(self, library: Library, edit rng: random.Rng) {
  for _ in 0..10 {
    theirs = draw_name(edit rng, library.model.marks)
    if library.model.winner(theirs) is some(winner) {
      expect @table.resolve(@model.real(theirs))?.binder == @model.real(winner)
    }

    ours = draw_name(edit rng, @own_marks())
    if @table.lookup(@model.real(ours)) is :found(found) {
      expect not @model.entries.any(
        (binder, entry) => entry.is_loaded and @model.real(binder) == found.binder
      )
    }
  }
}

test "modules that import one another agree with a plain model" (seed: u32) {
  var rng = random.new(seed), libraries = List<Library>()
  for maker in 0..8 {
    var unit = Unit { maker, source: MarkSource.new(), table: NameTable.new() }, used = Set<Int>()
    built_in = PlainName { name: "x", marks: [] }
    unit.fresh()
    first = if rng.below(2) == 0 { built_in } else { unit.draw_binder(edit rng) }
    unit.rebind(first, draw_name(edit rng, unit.model.marks))
    unit.alias(built_in, first)
    for _ in 0..12 {
      binder = unit.draw_binder(edit rng)
      match rng.below(5) {
        0 => unit.fresh()
        1 => unit.alias(binder, unit.model.entries.key_at(rng.below(unit.model.entries.size)))
        2 | 3 if not libraries.is_empty() => {
          (at, size) = (rng.below(libraries.size), unit.table.size())
          unit.use(libraries[at], rng.below(3), binder)
          if unit.table.size() > size { used.add(at) }
        }
        else => unit.rebind(binder, draw_name(edit rng, unit.model.marks))
      }

      // Rebinding a loaded alias keeps a unit from being sealed, so only the last two often do.
      if maker >= 6 and unit.draw_alias(edit rng) is some(alias) { unit.rebind(alias, binder) }
      if rng.below(12) == 0 { unit.rebind(built_in, binder) }

      unit.expect_as_modeled()
      if rng.below(3) == 0 {
        unit.remove(copy unit.model.entries.key_at(rng.below(unit.model.entries.size)))
        unit.expect_as_modeled()

        // The imports that follow need the built-in.
        if not unit.model.entries.has(built_in) { unit.rebind(built_in, binder) }
      }
    }

    model = unit.model
    winners = List.filled_by(3, _ => copy model.entries.key_at(rng.below(model.entries.size)))
    exports =
      List.filled_by(3, at => Export { public_name: "{at}", reference: model.real(winners[at]) })
    if model.entries.any((binder, entry) => unit.is_foreign(binder) and not entry.is_loaded) {
      expect Module.seal("{maker}", unit.source, unit.table, exports) fails ForeignBinding { .. }
    } else {
      for at in used { unit.expect_hygiene(libraries[at], edit rng) }
      module = Module.seal("{maker}", unit.source, unit.table, exports)
      libraries.push(Library { module, model, winners })
    }
  }
}
