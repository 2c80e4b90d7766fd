// The sources that have a memory for this goal.
pub fn sources_in(sightings: Sightings, goal: Goal) -> List<Text> {
  sightings.by_goal[Int(goal)].keys()
}
