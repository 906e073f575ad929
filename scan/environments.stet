// The named environments that open mathematics. To support another, add a row to the table.

pub table Family | is_display: Bool | is_numbered: Bool | layout: Layout | has_starred_form: Bool {
  math           | false            | false             | :single        | true
  displaymath    | true             | false             | :single        | true
  equation       | true             | true              | :single        | true
  multline       | true             | true              | :single        | true
  align          | true             | true              | :rows          | true
  alignat        | true             | true              | :column_count  | true
  xalignat       | true             | true              | :column_count  | true
  xxalignat      | true             | false             | :column_count  | false
  flalign        | true             | true              | :rows          | true
  gather         | true             | true              | :rows          | true
  eqnarray       | true             | true              | :rows          | true
}

pub type Layout =
  | single        // The whole body is one formula.
  | rows          // `\\` starts another equation, and so does prose that follows one.
  | column_count  // It has rows, and a count of its columns comes before the first.

pub data MathEnvironment { family: Family, is_starred: Bool }

pub fn find(name: Str) -> MathEnvironment? {
  family = try Family.from_name(name.trim_suffix("*"))
  is_starred = name.ends_with("*")
  if is_starred and not family.has_starred_form { return none }
  MathEnvironment { family, is_starred }
}

pub fn MathEnvironment.name(self) -> Text {
  if @is_starred { "{@family.name}*" } else { @family.name }
}

pub fn MathEnvironment.is_numbered(self) -> Bool { @family.is_numbered and not @is_starred }
