// Builds two families of modules that have the same names and nearly the same steps, and compares
// which are refused as namesakes with a plain model, which writes each module out in full.

import random
import ./identifier { Identifier }
import ./marks { MarkSet, MarkSource }
import ./modules { Export, Module, Namesake }
import ./names { NameTable }

// The first by name is sometimes above a difference, and sometimes below it.
const module_names: List<Text> = ["c", "e", "b", "d", "a"]

type Step = fresh | bind | alias | publish | load(Int)

// Each mark is given by the module that made it, and by its number there.
data Plain {
  marks: List<(Int, Int)> = [],
  is_alias: Map<Identifier, Bool> = Map(),
  exports: List<Export> = [],
  members: Set<Int>,
}

data Library { module: Module<Int>, plain: Plain }

fn Library.load(self, edit source: MarkSource, edit table: NameTable<Int>) {
  @module.import_chosen(edit source, edit table, MarkSet.new(), [], (value, _) => value)
}

// Builds a module from each list of steps, with this value in all of its bindings.
fn family(plans: [List<Step>], value: Int) -> List<Library> {
  var libraries = List<Library>()
  for maker, steps in plans {
    var source = MarkSource.new(), table = NameTable<Int>.new()
    var plain = Plain { members: Set.of([maker]) }, binder = Identifier("x")
    table.bind(binder, value)
    for step in steps {
      match step {
        :fresh => {
          binder = Identifier("x").add(source.fresh())
          plain.marks.push((maker, plain.marks.size))
        }
        :bind => if table.get(binder) is none {
          table.bind(binder, value)
          plain.is_alias[binder] = false
        }
        :alias => if table.get(binder) is none {
          table.alias(binder, Identifier("x"))
          plain.is_alias[binder] = true
        }
        :publish =>
          plain.exports.push(Export { public_name: "{plain.exports.size}", reference: binder })
        :load(at) => {
          libraries[at].load(edit source, edit table)
          plain.members.add_all(libraries[at].plain.members)
          for mark in libraries[at].plain.marks { plain.marks.push_unique(mark) }
        }
      }
    }

    libraries.push(Library {
      module: Module.seal(module_names[maker], source, table, plain.exports),
      plain,
    })
  }

  libraries
}

fn draw_step(edit rng: random.Rng, maker: Int) -> Step {
  if maker > 0 and rng.below(3) > 0 { return :load(rng.below(maker)) }
  [Step.fresh, :fresh, :bind, :alias, :publish][rng.below(5)]
}

test "a namesake is refused exactly when it differs in more than its values" (seed: u32) {
  var rng = random.new(seed)
  plans = List.filled_by(5, maker => List.filled_by(4, _ => draw_step(edit rng, maker)))
  ours = family(plans, 1)
  for maker in 0..5 {
    var changed = copy plans
    if rng.below(2) == 0 {
      changed[maker].swap(rng.below(4), rng.below(4))
    } else {
      changed[maker][rng.below(4)] = draw_step(edit rng, maker)
    }

    first = ours[rng.below(5)]
    theirs = family(changed, 2)
    for second in theirs {
      var source = MarkSource.new(), table = NameTable<Int>.new()
      table.bind(Identifier("x"), 0)
      first.load(edit source, edit table)

      shared = first.plain.members.intersection(second.plain.members)
      differing = shared.filter(at => ours[at].plain != theirs[at].plain)
      if differing.map(at => module_names[at]).min() is some(module_name) {
        expect second.load(edit source, edit table) fails Namesake { module_name }
      } else {
        expect second.load(edit source, edit table) succeeds
      }
    }
  }
}
