import promotion { Effect, Literal, Overload, Rules, SpecialCase, exact, lossy }

// `int` fits in both `long` and `float`, and `long` only roughly in `float`.
pub fn numbers() -> Rules {
  Rules {
    kinds: ["byte", "int", "long", "float", "date"],
    widenings: [
      exact("byte", "int"),
      exact("int", "long"),
      exact("int", "float"),
      lossy("long", "float"),
    ],
    operators: ["+", "/", "<"],
  }
}

// The same, with literals such as 7 and 0.5.
pub fn numbers_and_literals() -> Rules {
  whole = Literal { name: "whole", default_kind: "int", adapts_to: ["long", "byte", "fraction"] }
  Rules { ..numbers(), literals: [whole, Literal { name: "fraction", default_kind: "float" }] }
}

// `int` and `unsigned` both fit in `long` and in `float`, and neither of those widens to the other.
pub fn tied() -> Rules {
  Rules {
    kinds: ["int", "unsigned", "long", "float"],
    widenings: [
      exact("int", "long"),
      exact("int", "float"),
      exact("unsigned", "long"),
      exact("unsigned", "float"),
    ],
  }
}

// `whole` only becomes a `float` by way of `fraction`. Floats can be compared, but have no `%`.
pub fn formulas() -> Rules {
  Rules {
    kinds: ["bool", "byte", "int", "float", "double"],
    widenings: [exact("byte", "int"), exact("int", "double"), exact("float", "double")],
    literals: [
      Literal { name: "whole", default_kind: "int", adapts_to: ["fraction"] },
      Literal { name: "fraction", default_kind: "double", adapts_to: ["float"] },
    ],
    operators: ["+", "*", "/", "%", "<"],
    special_cases: [
      special("float", "%", "float", :forbidden),
      special("double", "%", "double", :forbidden),
      special("byte", "%", "float", :forbidden),
      special("float", "<", "float", :compares("bool")),
      special("double", "<", "double", :compares("bool")),
    ],
  }
}

// A SQL-like system, in which every operator but `*` has overloads.
pub fn sql() -> Rules {
  numeric: List<Text> = ["i16", "i32", "i64", "f32", "f64"]
  ordered: List<Text> = ["i32", "i64", "f64", "timestamp"]
  sums = numeric.map(kind => overload(kind, "+", kind, kind))
  comparisons = ordered.map(kind => overload(kind, "<", kind, "bool"))
  Rules {
    kinds: [
      "bool", "i16", "u16", "i32", "i64", "f32", "f64", "date", "timestamp", "interval", "text",
    ],
    widenings: [
      exact("i16", "i32"),
      exact("u16", "i32"),
      exact("i32", "i64"),
      exact("i16", "f32"),
      exact("u16", "f32"),
      exact("i32", "f64"),
      exact("f32", "f64"),
      exact("date", "timestamp"),
      lossy("i64", "f64"),
    ],
    literals: [
      Literal { name: "whole", default_kind: "i32", adapts_to: ["fraction", "i16"] },
      Literal { name: "fraction", default_kind: "f64", adapts_to: ["f32"] },
      Literal { name: "quoted", default_kind: "text", adapts_to: ["date", "interval"] },
    ],
    operators: ["+", "-", "*", "/", "<"],
    overloads: sums + comparisons + [
      overload("date", "+", "i32", "date"),
      overload("timestamp", "+", "interval", "timestamp"),
      overload("date", "-", "date", "i32"),
      overload("timestamp", "-", "timestamp", "interval"),
      overload("f64", "/", "f64", "f64"),
    ],
  }
}

// A processor's numbers, with these overloads. `i32` and `u32` each fit in both `i64` and `f64`.
pub fn machine(overloads: [Overload]) -> Rules {
  Rules {
    kinds: ["u8", "i16", "i32", "i64", "f32", "f64", "u32"],
    widenings: [
      exact("u8", "i16"),
      exact("i16", "i32"),
      exact("i32", "i64"),
      exact("i16", "f32"),
      exact("i32", "f64"),
      exact("f32", "f64"),
      lossy("i64", "f64"),
      exact("u32", "i64"),
      exact("u32", "f64"),
    ],
    literals: [
      Literal { name: "whole", default_kind: "i32", adapts_to: ["fraction", "u8"] },
      Literal { name: "fraction", default_kind: "f64", adapts_to: ["f32"] },
    ],
    operators: ["+", "<<", "round"],
    overloads,
  }
}

// The same, with a shift and a rounding that each keep their left operand's kind.
pub fn shifts() -> Rules {
  machine([keeping("i64", "<<", "i32"), keeping("f64", "round", "i32")])
}

// The kinds `{prefix}1` to `{prefix}{count}`, each of which widens to the next.
pub fn chain(prefix: Str, count: Size) -> Rules {
  kinds = List.filled_by(count, n => "{prefix}{n + 1}")
  Rules { kinds, widenings: List.filled_by(count - 1, n => exact(kinds[n], kinds[n + 1])) }
}

pub fn keeping(left: Str, operator: Str, right: Str) -> Overload {
  Overload { operator, left, right, keeps_left: true }
}

pub fn overload(left: Str, operator: Str, right: Str, gives: Str) -> Overload {
  Overload { operator, left, right, gives }
}

// A special case for one pair of kinds.
pub fn special(left: Str, operator: Str, right: Str, effect: Effect) -> SpecialCase {
  SpecialCase { operator, left: [left], right: [right], effect }
}
