import promotion { Literal, Rules, Table, exact }
import ./samples { chain, formulas, overload }

test "a route through hundreds of kinds is whole" {
  rules = chain("k", 200)
  table = Table(Rules { ..rules, kinds: rules.kinds.reversed() }, :strict)
  expect table.common(["k1", "k200"]).operands[0].steps == rules.widenings
}

// The drawn rules have too few kinds to fill one word of a set of bits, and these fill three.
test "two decimals have the larger scale and the more whole digits, if those fit" {
  digits = List
    .filled_by(16, wholes => List.filled_by(16 - wholes, scale => (wholes, scale)))
    .flat_map(row => row)
  kinds = digits.map(((wholes, scale)) => "{wholes}.{scale}")
  widenings = digits.flat_map(((wholes, scale)) => {
    ["{wholes + 1}.{scale}", "{wholes}.{scale + 1}"].map(to => exact("{wholes}.{scale}", to))
  })

  table = Table(Rules { kinds, widenings: widenings.filter(step => kinds.has(step.to)) }, :strict)
  for row, left in digits {
    for column, right in digits {
      (wholes, scale) = (max(left.0, right.0), max(left.1, right.1))
      if wholes + scale < 16 {
        expect table.common([kinds[row], kinds[column]]).kind == "{wholes}.{scale}"
      } else {
        expect table.common([kinds[row], kinds[column]]) fails :no_common_kind
      }
    }
  }
}

// Each literal adapts to the two before it, so there are far too many chains to try each one.
test "a ban reaches through a hundred literals" {
  var rules = formulas()
  for n in 0..100 {
    adapts_to = rules.literals.last_items(2).map(literal => literal.name)
    rules.literals.push(Literal { name: "literal{n}", default_kind: "int", adapts_to })
  }

  table = Table(rules, :strict)
  expect table.combine("float", "%", "literal99") fails :forbidden
  expect table.combine("byte", "%", "literal99").kind == "int"
}

// Each narrow kind widens to both wide ones, so any two narrow kinds are tied. A grouping that
// starts with such a pair is refused, and the other has a result if the third operand is wide.
test "an audit isn't cut short when it finds thousands of triples" {
  narrow = List.filled_by(60, n => "k{n}")
  widenings = narrow.map(kind => exact(kind, "long")) + narrow.map(kind => exact(kind, "float"))
  audit = Table(Rules { kinds: narrow + ["long", "float"], widenings }, :strict).audit()
  expect audit.ambiguities.size == 60 * 59
  expect audit.regroupings.size == 60 * 59 * 2 * 2
}

// The further up the chain the left side is, the further down the right is.
test "a tie can have hundreds of overloads" {
  rules = chain("k", 200)
  tied = List.filled_by(200, n => overload(rules.kinds[n], "+", rules.kinds[199 - n], "k1"))
  table = Table(Rules { ..rules, operators: ["+"], overloads: tied.reversed() }, :strict)
  expect table.combine("k1", "+", "k1") fails :ambiguous_overloads(found) and found == tied
}

test "a column can have many cells" {
  rules = Rules { kinds: ["int", "long"], widenings: [exact("int", "long")] }
  cells: List<Text> = List.filled_by(100_000, n => if n == 99_999 { "long" } else { "int" })
  answer = Table(rules, :strict).common(cells)
  expect answer.kind == "long" and answer.operands.size == 100_000
}
