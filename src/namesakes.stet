// Keeps a table from holding two different modules of one name.

part of modules

pub data Namesake { module_name: Text }

Namesake is Shown {
  fn text(self) -> Text { "another module is named {@module_name}" }
}

// Returns the first name that would stand for two modules if this one were loaded.
fn Module.first_namesake(self, imports: ImportRecord) -> Text? {
  (@differing_members(imports) + @members_holding_a_namesake()).min()
}

// Returns the names of the members that differ from what the table has loaded under those names.
fn Module.differing_members(self, imports: ImportRecord) -> List<Text> {
  // Comparing a member in full reads the marks of all its dependencies, which is slow for a long
  // chain. If any member differs, so does one that wasn't built like its namesake. So an import
  // that's going to succeed only has to compare those.
  any_differs = @members.any(((name, member)) => {
    imports.modules.get(name) is some(there)
      and not were_built_alike(member, there)
      and differ(member, there)
  })

  if not any_differs { return [] }
  @member_names_where((name, member) => {
    imports.modules.get(name) is some(there) and differ(member, there)
  })
}

// A member that had loaded a module of its own name would bring in both, so no table can take it.
fn Module.members_holding_a_namesake(self) -> List<Text> {
  @member_names_where((name, member) => member.dependencies.has(name))
}

fn Module.member_names_where(self, keep: fn(Text, LoadedModule) -> Bool) -> List<Text> {
  @members.filter_map(((name, member)) => if keep(name, member) { name } else { none })
}

// Whether two modules of one name differ in more than their values. It doesn't matter which imports
// brought in their dependencies.
fn differ(a: LoadedModule, b: LoadedModule) -> Bool {
  a.outline != b.outline or a.dependencies != b.dependencies
}

// Whether two modules of one name made the same things themselves, and made the same imports at the
// same points. Two such modules can only differ if a pair of their dependencies does. This is
// quicker than `differ`, since it doesn't read the dependencies' marks.
fn were_built_alike(a: LoadedModule, b: LoadedModule) -> Bool {
  a.outline == b.outline and a.history == b.history
}
