test "each look has a mark and a color of its own" {
  look = each(Look.all)
  expect Look.all.count(other => other.mark == look.mark) == 1
  expect Look.all.count(other => other.style.background == look.style.background) == 1
}
