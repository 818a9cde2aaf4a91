// Takes levels that `Scheme.new` would refuse. They stand in for a bug that no real outline is
// known to have.
pub fn unchecked(levels: [Level]) -> Scheme {
  Scheme { levels: copy levels, level_by_label: Map() }
}
