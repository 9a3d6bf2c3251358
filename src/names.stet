// What the writers are called in all that's printed. A script gives each a name.
pub type Names = numbers | given(List<Text>)

pub fn Names.writer(self, id: Size) -> Text {
  match self {
    :numbers => "{id}"
    :given(names) => names[id]
  }
}
