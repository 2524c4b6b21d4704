// Where a log stands. Its reporter hands it in, and a coordinator accepts or returns it.
pub table Status | label: Str {
  draft          | "Draft"
  handed_in      | "Handed in"
  returned       | "Returned"
  accepted       | "Accepted"
}
