// The types that a placeholder can ask of its argument, and how they relate to each other.
//
// A type stands for a set of values. Two placeholders can share an argument if their sets overlap,
// and one can replace another if its set has all of the other's values.

// `printf` has to be told how large a number is, and misreads the arguments if that's wrong. Python
// doesn't, so its numbers are of `any_size`.
pub table IntegerSize | noun: Str {
  any_size            | "integer"
  char                | "C char"
  short               | "C short"
  int                 | "C int"
  long                | "C long"
  long_long           | "C long long"
  intmax_t            | "C intmax_t"
  size_t              | "C size_t"
  ptrdiff_t           | "C ptrdiff_t"
}

pub table FloatSize | noun: Str {
  any_size          | "float"
  double            | "C double"
  long_double       | "C long double"
}

pub type Type =
  | anything
  | text_or_number
  | text_or_float
  | number
  | finite_number
  | integer(IntegerSize)
  | character(IntegerSize)  // An integer that's the code of a character.
  | character_or_code       // That, or a text of one character.
  | float(FloatSize)
  | finite_float(FloatSize)
  | text
  | one_character
  | wide_character
  | wide_text
  | pointer
  | counter(IntegerSize)  // A pointer to an integer, which %n writes to.

Type is Shown {
  fn text(self) -> Text {
    match self {
      :anything => "anything"
      :text_or_number => "text or a number"
      :text_or_float => "text or a float"
      :number => "a number"
      :finite_number => "a finite number"
      :integer(:any_size) => "an integer"
      :integer(size) => "an integer ({size.noun})"
      :character(:any_size) => "a character code"
      :character(size) => "a character code ({size.noun})"
      :character_or_code => "a character or its code"
      :float(:any_size) => "a float"
      :float(size) => "a float ({size.noun})"
      :finite_float(size) => "a finite {size.noun}"
      :text => "text"
      :one_character => "a text of one character"
      :wide_character => "a wide character"
      :wide_text => "wide text"
      :pointer => "a pointer"
      :counter(size) => "a pointer to a writable {size.noun}"
    }
  }
}

// Whether every value of the other type is also a value of this one.
pub fn Type.includes(self, other: Type) -> Bool {
  claim result == every value: Value {
    if admits(other, value) { admits(self, value) }
  }

  // If there's a value that the other type admits and this one doesn't, it's one of these two.
  spec (one, another) = samples(other)
  prove admits(other, one) and admits(other, another)

  match (self, other) {
    (:anything, _) => true
    (:text_or_number, :text_or_float | :number | :character_or_code) => true
    (:text_or_number | :text_or_float | :text, :text | :one_character) => true
    (:text_or_number | :number, :finite_number) => true
    (:text_or_number | :number | :finite_number, :integer(_) | :character(_) | :finite_float(_)) =>
      true
    (:text_or_number | :text_or_float | :number, :float(_) | :finite_float(_)) => true
    (:character_or_code, :character(_) | :one_character) => true
    (:integer(size), :integer(inner) | :character(inner)) => size == :any_size or size == inner
    (:float(size), :float(inner) | :finite_float(inner)) => size == :any_size or size == inner
    (:character(:any_size), :character(_)) | (:finite_float(:any_size), :finite_float(_)) => true
    else => self == other
  }
}

// Returns the type of the values that belong to both types, or none if there aren't any.
pub fn Type.intersection(self, other: Type) -> Type? {
  claim every value: Value {
    (admits(self, value) and admits(other, value)) == (result is some(both) and admits(both, value))
  }

  if @includes(other) { return other }
  if other.includes(self) { return self }
  overlap(self, other) else overlap(other, self)
}

// Returns what two types share when neither includes the other. Each pair is listed in one order.
fn overlap(one: Type, other: Type) -> Type? {
  match (one, other) {
    (:number, :text_or_float) => :float(:any_size)
    (:finite_number, :text_or_float) => :finite_float(:any_size)
    (:finite_number | :finite_float(:any_size), :float(size)) => :finite_float(size)
    (:character(:any_size) | :character_or_code, :integer(size)) => :character(size)
    (:character_or_code, :number | :finite_number) => :character(:any_size)
    (:character_or_code, :text_or_float | :text) => :one_character
    else => none
  }
}

// What a caller passes, in as much detail as a formatter cares about. Only claims use this. A
// number of `any_size` is one that isn't held in a C type.
pub type Value =
  | character_code(IntegerSize)
  | other_integer(IntegerSize)
  | finite_float(FloatSize)
  | other_float(FloatSize)
  | one_character
  | other_text
  | wide_character
  | wide_text
  | pointer
  | counter(IntegerSize)
  | object

// The meaning of each type.
pub spec fn admits(expected: Type, value: Value) -> Bool {
  is_integer = value is :character_code(_) | :other_integer(_)
  is_float = value is :finite_float(_) | :other_float(_)
  is_text = value is :one_character | :other_text
  match expected {
    :anything => true
    :text_or_number => is_text or is_integer or is_float
    :text_or_float => is_text or is_float
    :number => is_integer or is_float
    :finite_number => is_integer or value is :finite_float(_)
    :integer(:any_size) => is_integer
    :integer(size) => value == :character_code(size) or value == :other_integer(size)
    :character(:any_size) => value is :character_code(_)
    :character(size) => value == :character_code(size)
    :character_or_code => value is :character_code(_) | :one_character
    :float(:any_size) => is_float
    :float(size) => value == :finite_float(size) or value == :other_float(size)
    :finite_float(:any_size) => value is :finite_float(_)
    :finite_float(size) => value == :finite_float(size)
    :text => is_text
    :one_character => value is :one_character
    :wide_character => value is :wide_character
    :wide_text => value is :wide_text
    :pointer => value is :pointer
    :counter(size) => value == :counter(size)
  }
}

// Two values of a type that are as far apart as any. This shows too that no type is empty.
spec fn samples(expected: Type) -> (Value, Value) {
  match expected {
    :anything => (:object, :object)
    :text_or_number => (:other_text, :other_integer(:any_size))
    :text_or_float => (:other_text, :other_float(:any_size))
    :number => (:other_integer(:any_size), :other_float(:any_size))
    :finite_number => (:other_integer(:any_size), :finite_float(:any_size))
    :integer(size) => (:other_integer(size), :other_integer(size))
    :character(size) => (:character_code(size), :character_code(size))
    :character_or_code => (:character_code(:any_size), :one_character)
    :float(size) => (:other_float(size), :other_float(size))
    :finite_float(size) => (:finite_float(size), :finite_float(size))
    :text => (:other_text, :other_text)
    :one_character => (:one_character, :one_character)
    :wide_character => (:wide_character, :wide_character)
    :wide_text => (:wide_text, :wide_text)
    :pointer => (:pointer, :pointer)
    :counter(size) => (:counter(size), :counter(size))
  }
}
