// How far a bride has got in a gown's sequence.
pub table Stage | label: Str {
  proposed      | "To invite"
  invited       | "Invited"
  accepted      | "Accepted"
  worn          | "Worn"
}
