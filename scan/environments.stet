// The named environments that open mathematics. To support another, add a row to the table.

pub table Family | is_display: Bool {
  math           | false
  displaymath    | true
  equation       | true
  multline       | true
  align          | true
  alignat        | true
  xalignat       | true
  flalign        | true
  gather         | true
  eqnarray       | true
}

pub data MathEnvironment { family: Family, is_starred: Bool }

pub fn find(name: Str) -> MathEnvironment? {
  family = try Family.from_name(name.trim_suffix("*"))
  MathEnvironment { family, is_starred: name.ends_with("*") }
}

pub fn MathEnvironment.name(self) -> Text {
  if @is_starred { "{@family.name}*" } else { @family.name }
}
