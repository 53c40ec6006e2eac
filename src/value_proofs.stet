// Lemmas about an aggregate whose members don't all have a number.
part of value

// The most items that a Stet list can hold. A proof's lists have no limit, so a lemma has to say
// that one fits before it passes it to code that runs, such as `Aggregate.over`. This rules out no
// list that the program could have.
pub const max_list_size = 1 << 48

// A series with no number never moves an aggregate's number, wherever it is in the group.
pub proof fn a_gap_is_not_zero(aggregate: Aggregate, before: [Value], gap: Value, after: [Value]) {
  require gap is not :known(_, _), before.size + after.size < max_list_size

  claim aggregate.over(before + [gap] + after).number() == aggregate.over(before + after).number()
}

// An aggregate may skip members that are missing, if it's then marked.
pub proof fn skipping_only_marks(
  aggregate: Aggregate,
  members: [Size],
  value_of: fn(Size) -> Value,
  is_read: fn(Size) -> Bool,
) {
  require members.size <= max_list_size,
    every member in members { is_read(member) or value_of(member) is :missing }

  spec all = members.map(value_of)
  spec present = members.filter(is_read).map(value_of)
  claim identical(aggregate.over(present).marked_if(present.size < all.size), aggregate.over(all))

  skipping_keeps_numbers(members, value_of, is_read)
  prove (every member in all { member is :missing })
    == every member in present { member is :missing }
  prove (every member in all { member.is_complete() })
    == (present.size == all.size and every member in present { member.is_complete() })
}

proof fn skipping_keeps_numbers(
  members: [Size],
  value_of: fn(Size) -> Value,
  is_read: fn(Size) -> Bool,
) {
  require every member in members { is_read(member) or value_of(member) is :missing }

  claim identical(
    members.filter(is_read).map(value_of).filter_map(member => member.number()),
    members.map(value_of).filter_map(member => member.number()),
  )

  if members.size > 0 {
    skipping_keeps_numbers(members[..members.size - 1], value_of, is_read)
  }
}
