// What it means for series to match, in the terms that pairing.stet's claims use. None of this is
// run, and none of it mentions the keys that the code groups by.
part of pairing

pub spec fn Sides.are_distinct(self) -> Bool { are_distinct(@left) and are_distinct(@right) }

pub spec fn Sides.are_named(self) -> Bool {
  have_only(@left, @left_names) and have_only(@right, @right_names)
}

pub spec fn Sides.compares(self, name: Text) -> Bool {
  @left_names.has(name) and @right_names.has(name) and @operation.compared.chooses(name)
}

spec fn Sides.matches(self, a: Labels, b: Labels) -> Bool {
  opaque

  every name: Text {
    if @compares(name) { a.value(name) == b.value(name) }
  }
}

// Whether two different series on one side match `labels`.
spec fn Sides.has_several_like(self, labels: Labels, side: [Labels]) -> Bool {
  any a in side {
    any b in side { a != b and @matches(a, labels) and @matches(b, labels) }
  }
}

pub spec fn Sides.is_ambiguous(self) -> Bool {
  any labels in @left {
    @has_several_like(labels, @left) and @has_several_like(labels, @right)
  }
}

// Whether one series matches just one, and they differ in this label, which both sides have.
pub spec fn Sides.puts_in_doubt(self, name: Text) -> Bool {
  opaque

  @left_names.has(name) and @right_names.has(name) and any a in @left {
    any b in @right {
      @matches(a, b)
        and not @has_several_like(a, @left)
        and not @has_several_like(a, @right)
        and a.value(name) != b.value(name)
    }
  }
}

// Whether a series on one side matches none of those on the other.
spec fn Sides.has_lone(self, side: [Labels], others: [Labels]) -> Bool {
  any labels in side {
    every other in others { not @matches(labels, other) }
  }
}

spec fn Sides.is_lone(self, labels: Labels, side: [Labels], others: [Labels]) -> Bool {
  side.has(labels) and every other in others { not @matches(labels, other) }
}

// Whether it has just the series with no partner, from both sides, and the labels that are
// compared.
pub spec fn Sides.leaves_out(self, unpaired: Unpaired) -> Bool {
  opaque

  (every name: Text { unpaired.compared.has(name) == @compares(name) }) and every labels: Labels {
    unpaired.series.has(labels)
      == (@is_lone(labels, @left, @right) or @is_lone(labels, @right, @left))
  }
}

// Whether one of the series agrees with the group on each label that's both compared and kept.
pub spec fn Unpaired.may_belong_to(self, group: Labels, kept: [Text]) -> Bool {
  any labels in @series { @agree(labels, group, kept) }
}

spec fn Unpaired.agree(self, labels: Labels, group: Labels, kept: [Text]) -> Bool {
  opaque

  every name: Text {
    if @compared.has(name) and kept.has(name) { labels.value(name) == group.value(name) }
  }
}

pub spec fn Sides.has_unknown_name(self) -> Bool {
  match @operation.compared {
    :only(names) => any name in names {
      not (@left_names.has(name.text) and @right_names.has(name.text))
    }
    :all_but(names) => any name in names {
      not (@left_names.has(name.text) or @right_names.has(name.text))
    }
  }
}

// Whether `series` are all of those on one side that match `labels`, and no others.
spec fn Sides.are_all_like(self, labels: Labels, side: [Labels], series: [Labels]) -> Bool {
  (every found in series { side.has(found) and @matches(found, labels) })
    and (every other in side {
      if @matches(other, labels) { series.has(other) }
    })
    and are_distinct(series)
}

pub spec fn Sides.is_pair(self, pair: Pair) -> Bool {
  @left.get(pair.left) is some(a)
    and @right.get(pair.right) is some(b)
    and @matches(a, b)
    and @is_blend_of(pair.labels, a, b)
    and @takes_side(pair.labels, a, b, @has_several_like(a, @right))
}

spec fn are_all_different(pairs: [Pair]) -> Bool {
  pairs.all_distinct(pair => (pair.left, pair.right)) and pairs.all_distinct(pair => pair.labels)
}

spec fn has_pair(pairs: [Pair], left: Int, right: Int) -> Bool {
  any pair in pairs { pair.left == left and pair.right == right }
}

// Each two series that match are paired once, no others are, and each pair has labels of its own.
pub spec fn Sides.are_paired_by(self, pairs: [Pair]) -> Bool {
  (every pair in pairs { @is_pair(pair) }) and are_all_different(pairs) and every l, a in @left {
    every r, b in @right {
      if @matches(a, b) { has_pair(pairs, l, r) }
    }
  }
}

// Whether the labels are one series' own for its side's names, and its partner's for any others.
spec fn Sides.is_blend_of(self, labels: Labels, a: Labels, b: Labels) -> Bool {
  opaque

  adds_to(labels, a, @left_names, b) or adds_to(labels, b, @right_names, a)
}

spec fn Sides.takes_side(self, labels: Labels, a: Labels, b: Labels, is_right: Bool) -> Bool {
  opaque

  if is_right { adds_to(labels, b, @right_names, a) } else { adds_to(labels, a, @left_names, b) }
}

spec fn adds_to(labels: Labels, own: Labels, names: [Text], partner: Labels) -> Bool {
  every name: Text {
    labels.value(name) == if names.has(name) { own.value(name) } else { partner.value(name) }
  }
}

// Whether it's the same operator on the same labels, but with only some of the series, as after a
// filter or a lost partner.
pub spec fn Sides.is_part_of(self, whole: Sides) -> Bool {
  @operation == whole.operation
    and @left_names == whole.left_names
    and @right_names == whole.right_names
    and (every labels in @left { whole.left.has(labels) })
    and every labels in @right { whole.right.has(labels) }
}
