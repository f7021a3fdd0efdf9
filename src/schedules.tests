// Returns a schedule whose recovery needn't follow from its work, as an earlier build's may not.
pub fn saved_with(take worked: Hours, take recovery: Hours) -> Schedule {
  Schedule { worked, recovery }
}
