// The labels of a result that may belong to either side of an operator. Where one series matches
// just one, the result has the left's labels. But a filter may have taken other partners away, and
// with them it would have had the right's. So a label that the two differ in is only fit to show.
import ./diagnostic { Diagnostic }
import ./labels { Labels }
import ./query { Operation }

// Two series that an operator matched with just each other.
pub data Cause { operation: Operation, left: Labels, right: Labels }

// Each label has its earliest cause, which many of them may share.
pub type Doubts { causes: Map<Text, Frozen<Cause>> }

pub fn Doubts.empty() -> Doubts { Doubts { causes: Map() } }

pub fn Doubts.has(self, name: Text) -> Bool { @causes.has(name) }

pub fn Doubts.add(edit self, names: [Text], take cause: Cause) {
  claim every name: Text { @has(name) == ((old self).has(name) or names.has(name)) }

  shared_cause = Frozen.of(cause)
  for name in names {
    if not @has(name) { @causes[name] = shared_cause }
  }
}

pub fn Doubts.add_all(edit self, later: Doubts) {
  claim every name: Text { @has(name) == ((old self).has(name) or later.has(name)) }

  for name, cause in later.causes {
    if not @has(name) { @causes[name] = cause }
  }
}

// Fails if any of the labels is in doubt. `use` says what needs them, as in "`sum` keeps".
pub fn Doubts.check(self, names: [Text], use: Str) {
  claim fails == any name in names { @has(name) }

  for name, cause in @causes {
    if names.has(name) { fail blame(cause, name, use) }
  }
}

fn blame(cause: Cause, name: Str, use: Str) -> Diagnostic {
  Diagnostic {
    span: cause.operation.span,
    message: "`{cause.operation.symbol}` leaves the label {name} in doubt, and {use} it",
    details: [
      "it matches one series with just one, and they differ in {name}:",
      "  {cause.left.written()}",
      "  {cause.right.written()}",
      "to say whose {name} you mean, drop it from one side with `sum without (...)`",
    ],
  }
}
