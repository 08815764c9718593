test "a ring holds just its latest values, and hands back each one that it drops" {
  capacity = each(1..=4)
  var ring = Ring<Text>.new(capacity)
  for next in 0..14 {
    dropped = ring.push("value {next}")
    expect if next < capacity { dropped is none } else { dropped == "value {next - capacity}" }
    expect ring.size() == min(next + 1, capacity)
    for position in -2..16 {
      is_held = 0 <= position <= next and position > next - capacity
      expect if is_held {
        ring.get(position) == "value {position}"
      } else {
        ring.get(position) is none
      }
    }

    expect ring.get(Int.min_value()) is none and ring.get(Int.max_value()) is none
  }
}
