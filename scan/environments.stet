// The named environments that open mathematics. To support another, add a row to the table.

// In one that has rows, `\\` starts another equation, and so does prose that follows one.
pub table Family | is_display: Bool | is_numbered: Bool | has_rows: Bool | has_column_count: Bool
    | has_starred_form: Bool {
  math        | false | false | false | false | true
  displaymath | true  | false | false | false | true
  equation    | true  | true  | false | false | true
  multline    | true  | true  | false | false | true
  align       | true  | true  | true  | false | true
  alignat     | true  | true  | true  | true  | true
  xalignat    | true  | true  | true  | true  | true
  xxalignat   | true  | false | true  | true  | false
  flalign     | true  | true  | true  | false | true
  gather      | true  | true  | true  | false | true
  eqnarray    | true  | true  | true  | false | true
}

pub data MathEnvironment { family: Family, is_starred: Bool }

pub fn find(name: Str) -> MathEnvironment? {
  family = try Family.from_name(name.trim_suffix("*"))
  is_starred = name.ends_with("*")
  if is_starred and not family.has_starred_form { return none }
  MathEnvironment { family, is_starred }
}

pub fn MathEnvironment.name(self) -> Text {
  if @is_starred { "{@family.name}*" } else { @family.name }
}

pub fn MathEnvironment.is_numbered(self) -> Bool { @family.is_numbered and not @is_starred }
