// A page starts after the last one's final reading. But if a condition says that one of the order's
// columns equals a value, Postgres starts at that value's first reading, which may be millions
// earlier. It doesn't do that for a range.
import filters { Filter, Operand }

// Returns a filter that means the same, with `column >= x and column <= x` for each `column = x`.
pub fn for_equalities(filter: Filter, column: Str) -> Filter {
  match filter {
    :all_of(parts) => :all_of(parts.map(part => for_equalities(part, column)))
    :any_of(parts) => :any_of(parts.map(part => for_equalities(part, column)))
    :none_of(parts) => :none_of(parts.map(part => for_equalities(part, column)))
    :compare(a, :equal, b) if names(a, column) or names(b, column) => range(a, b)

    // The library sends a list of times as equalities, but a list of names as an array.
    :one_of(a, values) if column == "time" and names(a, column) =>
      :any_of(values.map(value => range(a, :value(value))))
    else => filter
  }
}

fn names(operand: Operand, column: Str) -> Bool { operand is :field(name) and name.text == column }

fn range(a: Operand, b: Operand) -> Filter {
  :all_of([:compare(a, :at_least, b), :compare(a, :at_most, b)])
}
