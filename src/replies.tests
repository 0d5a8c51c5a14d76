// Reads the fields of the server's replies, for tests.
import ./axes { Axes }

pub fn field(reply: Str, name: Str) -> Text {
  (_, rest) = reply.cut_text(" {name}=")
  (rest else panic("the reply has no {name}")).trim().cut(' ').0
}

pub fn numbers(reply: Str, name: Str) -> List<F64> {
  field(reply, name).split(',').map(word => word.to_float() else panic("{name} isn't numbers"))
}

pub fn axes_in(reply: Str, name: Str) -> Axes {
  values = numbers(reply, name)
  Axes.from(axis => values[Int(axis)])
}

pub fn tick_of(reply: Str) -> Int {
  field(reply, "tick").to_int() else panic("tick isn't a number")
}

// Whether the reply's field has these numbers, to within `tolerance`.
pub fn says(reply: Str, name: Str, expected: [F64], tolerance: F64) -> Bool {
  found = numbers(reply, name)
  found.size == expected.size
    and every at, number in found { number.is_near(expected[at], tolerance) }
}
