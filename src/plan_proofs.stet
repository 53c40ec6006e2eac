// Terms and lemmas that only serve the proof that an aggregate may skip series with no data.
part of plan

// Whether each of `count` series is in just one group, and each group is in order.
spec fn are_a_partition(groups: [Group], count: Int) -> Bool {
  opaque

  (every group in groups {
    is_rising(group.members) and every member in group.members { member < count }
  })
    and (every later in 0..groups.size {
      every earlier in 0..later {
        every member in groups[earlier].members { not groups[later].members.has(member) }
      }
    })
    and every position in 0..count {
      any group in groups {
        any member in group.members { member == position }
      }
    }
}

proof fn keys_make_a_partition(keys: [Labels], labels: [Labels], groups: [Group]) {
  require are_distinct(labels), groups.size == labels.size, every key in keys { labels.has(key) }
  require every at, group in groups {
    is_rising(group.members) and matching.are_positions_of(labels[at], keys, group.members)
  }

  claim are_a_partition(groups, keys.size)
}

spec fn are_placed_by(groups: [Group], group_of: [Size]) -> Bool {
  every at, group in groups {
    is_rising(group.members) and every position: Size {
      group.members.has(position) == (position < group_of.size and group_of[position] == at)
    }
  }
}

proof fn a_group_may_skip(aggregate: Aggregate, members: [Size], positions: [Size], all: [Value]) {
  require is_rising(members),
    has_all_with_data(positions, all),
    members.size <= value.max_list_size,
    positions.size <= value.max_list_size

  spec found = positions.filter(other => members.has(other))
  claim identical(
    marked(aggregate.over(values_in(all, found)), found.size < members.size),
    aggregate.over(values_in(all, members)),
  )

  same_members_sorted(found, members.filter(member => positions.has(member)), (a, b) => a < b)
  value.skipping_only_marks(aggregate, members, at => value_in(all, at), at => positions.has(at))
}
