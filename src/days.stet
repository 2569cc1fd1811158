// In a filter, a date by itself is that whole day in UTC. The library would take it for midnight.
import filters { Comparison, Filter, Operand, Value }
import time { Date }

// Returns `filter` with each date replaced by its day's first moment, its last, or both.
pub fn spelled_out(filter: Filter) -> Filter {
  match filter {
    :all_of(parts) => :all_of(parts.map(spelled_out))
    :any_of(parts) => :any_of(parts.map(spelled_out))
    :none_of(parts) => :none_of(parts.map(spelled_out))
    :compare(left, comparison, right) => compare(left, comparison, right)
    :one_of(operand, values) => one_of(operand, values)
    else => filter
  }
}

fn one_of(operand: Operand, values: [Value]) -> Filter {
  days = values.filter_map(value => if value is :date(day) { some(day) } else { none })
  if days.is_empty() and operand is not :value(:date(_)) { return :one_of(operand, values) }

  any_of: Filter = :any_of(values.map(value => compare(operand, :equal, :value(value))))
  if days.size < values.size { return any_of }

  // Without these bounds, Postgres would look for a page of recent days from the ledger's start.
  (some(earliest), some(latest)) = (days.min(), days.max()) else return any_of
  :all_of([
    compare_with_day(operand, :at_least, earliest),
    compare_with_day(operand, :at_most, latest),
    any_of,
  ])
}

fn compare(left: Operand, comparison: Comparison, right: Operand) -> Filter {
  if right is :value(:date(day)) { return compare_with_day(left, comparison, day) }
  if left is :value(:date(day)) { return compare_with_day(right, mirrored(comparison), day) }
  :compare(left, comparison, right)
}

// Times are kept to the microsecond, so none falls between a day's last and the next day's first.
fn compare_with_day(other: Operand, comparison: Comparison, day: Date) -> Filter {
  first: Operand = :value(:time(day.start_of_day()))
  last: Operand = :value(:time(day.start_of_day() + 24h - 1us))
  match comparison {
    :equal => :all_of([:compare(other, :at_least, first), :compare(other, :at_most, last)])
    :at_most | :greater => :compare(other, comparison, last)
    else => :compare(other, comparison, first)
  }
}

table mirrored(comparison: Comparison) -> Comparison {
  :less     => :greater
  :at_most  => :at_least
  :greater  => :less
  :at_least => :at_most
  else      => comparison
}
