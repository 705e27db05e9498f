// Reads percent-style and brace-style format strings, and says what they demand of their arguments.

pub module

import ./types

pub type Type = types.Type
pub type IntegerSize = types.IntegerSize
pub type FloatSize = types.FloatSize
