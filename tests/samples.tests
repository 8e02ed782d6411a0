import promotion { Rules, exact, lossy }

// `int` fits in both `long` and `float`, and `long` only roughly in `float`.
pub fn numbers() -> Rules {
  Rules {
    kinds: ["byte", "int", "long", "float", "date"],
    widenings: [
      exact("byte", "int"),
      exact("int", "long"),
      exact("int", "float"),
      lossy("long", "float"),
    ],
  }
}
