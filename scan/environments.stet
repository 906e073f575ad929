// The named environments that open mathematics. To support another, add a row to the table.

// In one that has rows, `\\` starts another equation, and so does prose that follows one.
pub table Family | is_display: Bool | is_numbered: Bool | has_rows: Bool | has_column_count: Bool {
  math           | false            | false             | false          | false
  displaymath    | true             | false             | false          | false
  equation       | true             | true              | false          | false
  multline       | true             | true              | false          | false
  align          | true             | true              | true           | false
  alignat        | true             | true              | true           | true
  xalignat       | true             | true              | true           | true
  xxalignat      | true             | false             | true           | true
  flalign        | true             | true              | true           | false
  gather         | true             | true              | true           | false
  eqnarray       | true             | true              | true           | false
}

pub data MathEnvironment { family: Family, is_starred: Bool }

pub fn find(name: Str) -> MathEnvironment? {
  if name == "xxalignat*" { return none }  // amsmath has no such form.
  family = try Family.from_name(name.trim_suffix("*"))
  MathEnvironment { family, is_starred: name.ends_with("*") }
}

pub fn MathEnvironment.name(self) -> Text {
  if @is_starred { "{@family.name}*" } else { @family.name }
}

pub fn MathEnvironment.is_numbered(self) -> Bool { @family.is_numbered and not @is_starred }
