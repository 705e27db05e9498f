// Keeps a stand-in inside the text that it's given. C lets text have no NUL at its end, as long as
// a precision stops `printf` in time.

part of fmtcheck

// Text that's passed without a NUL. Only claims use this.
data Buffer { argument: Argument, size: Size }

// Whether `printf` stops within the buffer, when the call passes these integers. It ignores a
// negative precision.
spec fn stays_inside(format: Format, buffer: Buffer, integers: Map<Argument, Int>) -> Bool {
  every piece in format.pieces {
    if piece is :placeholder(found) and found.argument == buffer.argument {
      match found.precision {
        none => false
        some(:fixed(most)) => most <= buffer.size
        some(:from_argument(from)) => integers.get(from) is some(most) and 0 <= most <= buffer.size
      }
    }
  }
}
