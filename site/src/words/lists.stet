// Such as "A", "A and B" or "A, B and C".
pub fn listed(names: [Text], joiner: Str) -> Text {
  (others, last) = (names[..names.size - 1], names[names.size - 1])
  if others.is_empty() { last } else { "{others.join(", ")} {joiner} {last}" }
}
