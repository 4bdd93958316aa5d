// Stet doesn't allow these lines for an alias, so this file stops compiling, as a caller's would,
// if one of the three types is moved out of the public module.
import pass_lottery { Pass, Roster, RosterError }

trait Labeled { label(self) -> Text }

Pass is Labeled {
  fn label(self) -> Text { "pass {@id}" }
}

Roster is Labeled {
  fn label(self) -> Text { "roster" }
}

RosterError is Labeled {
  fn label(self) -> Text { "error: {self}" }
}

fn label_of<T: Labeled>(value: T) -> Text { value.label() }

test "a caller can give the lottery's types a trait of its own" {
  expect label_of(Pass { id: "p1", visible_to: [] }) == "pass p1"
  expect label_of(Roster()) == "roster"
  expect label_of(RosterError.not_listed("troll")) == "error: troll isn't on the roster"
}
