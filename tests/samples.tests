import promotion { Effect, Literal, Rules, SpecialCase, exact, lossy }

// `int` fits in both `long` and `float`, and `long` only roughly in `float`.
pub fn numbers() -> Rules {
  Rules {
    kinds: ["byte", "int", "long", "float", "date"],
    widenings: [
      exact("byte", "int"),
      exact("int", "long"),
      exact("int", "float"),
      lossy("long", "float"),
    ],
  }
}

// The same, with literals such as 7 and 0.5.
pub fn numbers_and_literals() -> Rules {
  whole = Literal { name: "whole", default_kind: "int", adapts_to: ["long", "byte", "fraction"] }
  Rules { ..numbers(), literals: [whole, Literal { name: "fraction", default_kind: "float" }] }
}

// `int` and `unsigned` both fit in `long` and in `float`, and neither of those widens to the other.
pub fn tied() -> Rules {
  Rules {
    kinds: ["int", "unsigned", "long", "float"],
    widenings: [
      exact("int", "long"),
      exact("int", "float"),
      exact("unsigned", "long"),
      exact("unsigned", "float"),
    ],
  }
}

// `whole` only becomes a `float` by way of `fraction`. Floats can be compared, but have no `%`.
pub fn formulas() -> Rules {
  Rules {
    kinds: ["bool", "byte", "int", "float", "double"],
    widenings: [exact("byte", "int"), exact("int", "double"), exact("float", "double")],
    literals: [
      Literal { name: "whole", default_kind: "int", adapts_to: ["fraction"] },
      Literal { name: "fraction", default_kind: "double", adapts_to: ["float"] },
    ],
    operators: ["+", "*", "/", "%", "<"],
    special_cases: [
      special("float", "%", "float", :forbidden),
      special("double", "%", "double", :forbidden),
      special("byte", "%", "float", :forbidden),
      special("float", "<", "float", :compares("bool")),
      special("double", "<", "double", :compares("bool")),
    ],
  }
}

// A special case for one pair of kinds.
pub fn special(left: Str, operator: Str, right: Str, effect: Effect) -> SpecialCase {
  SpecialCase { operator, left: [left], right: [right], effect }
}
