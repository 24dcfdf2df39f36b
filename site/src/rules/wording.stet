// Joins words as in "Finance, Legal and Robotics".
pub fn listed(take words: List<Text>) -> Text {
  last = words.pop() else return ""
  if words.is_empty() { last } else { "{words.join(", ")} and {last}" }
}
