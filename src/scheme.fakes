// Levels that `Scheme.new` would refuse, since a digit that's attached to a digit can't be read
// back. They stand in for a bug that no real outline is known to have.
pub fn run_together() -> Scheme {
  levels = List.filled(2, Level { style: :decimal, notation: :attached })
  Scheme { levels, level_by_label: Map() }
}
