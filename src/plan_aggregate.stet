// Plans an aggregate: which series are in each group, and which groups may have lost one.
part of plan

// `group_of` has the position of the group that each of the operand's series is in.
type Grouping {
  aggregate: Aggregate,
  kept: List<Text>,
  groups: List<Group>,
  group_of: List<Size>,
  operand: Operand,
}
  claim are_placed_by(@groups, @group_of)

// The members are positions in the aggregate's operand.
data Group { members: List<Size>, may_lack_series: Bool }

fn plan_aggregate(aggregate: Aggregate, choice: LabelChoice, take operand: Plan) -> Plan {
  from operand

  claim if succeeds {
    result.source is :aggregate(Grouping { aggregate: planned, kept, groups, operand: inner, .. })
      and planned == aggregate
      and kept == result.shape.names
      and identical(inner.source, old operand.source)
      and inner.labels == old operand.shape.labels
      and are_groups_of(choice, inner.labels, result.shape.labels, groups)
      and inner.source.marks(groups, result.shape.labels, kept)
  }

  claim if succeeds {
    every name: Text {
      result.shape.names.has(name) == ((old operand.shape.names).has(name) and choice.chooses(name))
    }
  }

  claim fails
    == ((any name in choice.names() { not (old operand.shape.names).has(name.text) })
      or any name in old operand.shape.names {
        choice.chooses(name) and (old operand.source).doubts(name)
      })

  check_names(choice.names(), operand.shape.names, "inside this `{aggregate.name}`")

  names = choice.among(operand.shape.names)
  operand.shape.doubts.check(names, "`{aggregate.name}` keeps")

  keys = operand.shape.labels.map(labels => labels.only(names))
  prove every at, key in keys { is_chosen_part(choice, key, operand.shape.labels[at]) }
  members = matching.positions_by_key(keys)
  labels = members.keys().sorted()

  // Each group's labels are one of the keys, so they only have the names that are kept.
  prove every key in labels { keys.has(key) }
  prove have_only(keys, names)

  lacking = operand.source.lacking_groups(labels, names)
  groups = labels.map(key => Group { members: members[key], may_lack_series: lacking.has(key) })
  proof keys_make_a_partition(keys, labels, groups)
  group_of = group_of_each(groups, keys.size)
  grouping = Grouping { aggregate, kept: names, groups, group_of, operand: Operand.of(operand) }
  Plan { shape: Shape.of(labels, names), source: :aggregate(grouping) }
}

fn group_of_each(groups: [Group], series_count: Size) -> List<Size> {
  proved require are_a_partition(groups, series_count)

  claim are_placed_by(groups, result)

  var group_of = List.filled(series_count, Size(0))
  for at, group in groups {
    invariant every done in 0..at {
      every member in groups[done].members { group_of[member] == done }
    }

    for index, member in group.members {
      invariant every other in group.members[..index] { group_of[other] == at }

      group_of[member] = at
    }
  }

  group_of
}

// Returns the groups that may have lost a series to an operator anywhere in this source.
fn Source.lacking_groups(self, groups: [Labels], kept: [Text]) -> Set<Labels> {
  claim every group in groups { result.has(group) == @may_lack(group, kept) }

  match self {
    :number(_) | :reading(_) => Set()
    // A label that's dropped here may be brought back further out, with some other value.
    :aggregate(Grouping { kept: kept_here, operand, .. }) =>
      operand.source.lacking_groups(groups, kept.filter(name => kept_here.has(name)))
    :chain(first, links) => {
      var lacking = first.source.lacking_groups(groups, kept)
      for done, link in links {
        invariant every group in groups {
          lacking.has(group)
            == (first.source.may_lack(group, kept)
              or any at in 0..done { links[at].may_lack(group, kept) })
        }

        lacking.add_all(link.operand.source.lacking_groups(groups, kept))
        lacking.extend(link.pairing.unpaired.possible_groups(groups, kept))
      }

      lacking
    }
  }
}
