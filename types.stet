// The types that a placeholder can ask of its argument, and how they relate to each other.
//
// A type stands for a set of values. Two placeholders can share an argument if their sets overlap,
// and one can replace another if its set has all of the other's values.

// `printf` has to be told how large a number is, and misreads the arguments if that's wrong. Python
// doesn't, so its numbers are of `any_size`.
pub table IntegerSize | noun: Str {
  any_size            | "integer"
  char                | "C char"
  short               | "C short"
  int                 | "C int"
  long                | "C long"
  long_long           | "C long long"
  intmax_t            | "C intmax_t"
  size_t              | "C size_t"
  ptrdiff_t           | "C ptrdiff_t"
}

pub table FloatSize | noun: Str {
  any_size          | "float"
  double            | "C double"
  long_double       | "C long double"
}

pub type Type =
  | anything
  | text_or_number
  | text_or_float
  | number
  | integer(IntegerSize)
  | character(IntegerSize)  // An integer that's the code of a character.
  | float(FloatSize)
  | text
  | wide_character
  | wide_text
  | pointer
  | counter(IntegerSize)  // A pointer to an integer, which %n writes to.

Type is Shown {
  fn text(self) -> Text {
    match self {
      :anything => "anything"
      :text_or_number => "text or a number"
      :text_or_float => "text or a float"
      :number => "a number"
      :integer(:any_size) => "an integer"
      :integer(size) => "an integer ({size.noun})"
      :character(:any_size) => "a character code"
      :character(size) => "a character code ({size.noun})"
      :float(:any_size) => "a float"
      :float(size) => "a float ({size.noun})"
      :text => "text"
      :wide_character => "a wide character"
      :wide_text => "wide text"
      :pointer => "a pointer"
      :counter(size) => "a pointer to a writable {size.noun}"
    }
  }
}

// Whether every value of the other type is also a value of this one.
pub fn Type.includes(self, other: Type) -> Bool {
  claim result == every value: Value {
    if admits(other, value) { admits(self, value) }
  }

  // If there's a value that the other type admits and this one doesn't, it's one of these two.
  spec (one, another) = samples(other)
  prove admits(other, one) and admits(other, another)

  match (self, other) {
    (:anything, _) => true
    (:text_or_number, :text_or_float | :number | :text) => true
    (:text_or_number | :number, :integer(_) | :character(_) | :float(_)) => true
    (:text_or_float, :text | :float(_)) => true
    (:integer(size), :integer(inner) | :character(inner)) => size == :any_size or size == inner
    (:character(:any_size), :character(_)) | (:float(:any_size), :float(_)) => true
    else => self == other
  }
}

// Returns the type of the values that belong to both types, or none if there aren't any.
pub fn Type.intersection(self, other: Type) -> Type? {
  claim every value: Value {
    (admits(self, value) and admits(other, value)) == (result is some(both) and admits(both, value))
  }

  if @includes(other) { return other }
  if other.includes(self) { return self }
  match (self, other) {
    (:number, :text_or_float) | (:text_or_float, :number) => :float(:any_size)
    (:character(:any_size), :integer(size)) | (:integer(size), :character(:any_size)) => {
      :character(size)
    }
    else => none
  }
}

// What a caller passes, in as much detail as a formatter cares about. Only claims use this. A
// number of `any_size` is one that isn't held in a C type.
pub type Value =
  | character_code(IntegerSize)
  | other_integer(IntegerSize)
  | finite_float(FloatSize)
  | other_float(FloatSize)
  | one_character
  | other_text
  | wide_character
  | wide_text
  | pointer
  | counter(IntegerSize)
  | object

// The meaning of each type.
pub spec fn admits(expected: Type, value: Value) -> Bool {
  is_integer = value is :character_code(_) | :other_integer(_)
  is_float = value is :finite_float(_) | :other_float(_)
  is_text = value is :one_character | :other_text
  match expected {
    :anything => true
    :text_or_number => is_text or is_integer or is_float
    :text_or_float => is_text or is_float
    :number => is_integer or is_float
    :integer(:any_size) => is_integer
    :integer(size) => value == :character_code(size) or value == :other_integer(size)
    :character(:any_size) => value is :character_code(_)
    :character(size) => value == :character_code(size)
    :float(:any_size) => is_float
    :float(size) => value == :finite_float(size) or value == :other_float(size)
    :text => is_text
    :wide_character => value is :wide_character
    :wide_text => value is :wide_text
    :pointer => value is :pointer
    :counter(size) => value == :counter(size)
  }
}

// Two values of a type that are as far apart as any. This shows too that no type is empty.
spec fn samples(expected: Type) -> (Value, Value) {
  match expected {
    :anything => (:object, :object)
    :text_or_number => (:other_text, :other_integer(:any_size))
    :text_or_float => (:other_text, :other_float(:any_size))
    :number => (:other_integer(:any_size), :other_float(:any_size))
    :integer(size) => (:other_integer(size), :other_integer(size))
    :character(size) => (:character_code(size), :character_code(size))
    :float(size) => (:other_float(size), :other_float(size))
    :text => (:other_text, :other_text)
    :wide_character => (:wide_character, :wide_character)
    :wide_text => (:wide_text, :wide_text)
    :pointer => (:pointer, :pointer)
    :counter(size) => (:counter(size), :counter(size))
  }
}
