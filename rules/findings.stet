import ./regions { Location }

// One problem that a tool found. Findings are ordered by these fields, from first to last.
pub data Finding {
  location: Location,
  column: Size = 0,
  code: Text,
  message: Text = "",
  // For the caller's own use, such as the position of a fuller record in a list of its own.
  tag: Int = 0,
}

Finding is Ordered
