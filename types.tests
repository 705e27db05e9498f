test Type.intersection {
  :anything, :text                 => :text
  :number, :integer(:any_size)     => :integer(:any_size)
  :number, :text_or_float          => :float(:any_size)
  :integer(:int), :character(:int) => :character(:int)
  :integer(:int), :integer(:long)  => none
  :integer(:int), :float(:double)  => none
  :text, :wide_text                => none
  :pointer, :counter(:int)         => none
}

test "a type includes another just when they intersect in that other" (a: Type, b: Type) {
  expect a.includes(b) == (a.intersection(b) == b)
  expect a.intersection(b) == b.intersection(a)
}

test "types are described in words" {
  expect "{Type.integer(:any_size)}" == "an integer"
  expect "{Type.integer(:long)}" == "an integer (C long)"
  expect "{Type.counter(:short)}" == "a pointer to a writable C short"
}
