test "automatic references count up, and names don't disturb them" {
  var numbering = Numbering.new(:brace)
  expect numbering.resolve(:automatic) == :position(0)
  expect numbering.resolve(:named("user")) == :name("user")
  expect numbering.resolve_amount(:from_argument(:automatic)) == :from_argument(:position(1))
  expect numbering.resolve(:numbered(0)) fails :mixed_numbering
}

test "percent style can't have both names and positions" {
  var numbering = Numbering.new(:percent)
  expect numbering.resolve(:numbered(3)) == :position(3)
  expect numbering.resolve(:automatic) fails :mixed_numbering
  expect numbering.resolve(:named("user")) fails :mixed_naming
}
