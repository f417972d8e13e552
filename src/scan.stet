// What a scanner reports.
import ./names { Code }

// A unit fits only inside one of a higher rank, so nothing can end up inside itself.
pub table Kind | rank: Int {
  parcel       | 0
  bag          | 1
  cage         | 2
  truck        | 3
}

// Anything that has a barcode. It's written as in "bag:B17".
pub data Unit { kind: Kind, label: Code }

pub fn parcel_unit(label: Code) -> Unit { Unit { kind: :parcel, label } }

pub Unit is Shown {
  fn text(self) -> Text { "{@kind.name}:{@label}" }
}

pub Unit is FromText {
  misfit = "must be like parcel:P1, bag:B1, cage:C1 or truck:T1"

  fn read(text: Str) -> Unit? {
    (kind, label) = text.cut(':')
    Unit { kind: try Kind.from_name(kind), label: try Code.of(try label) }
  }
}

// Whatever the action, scanning a unit shows that it has left the container that it was in.
pub type Action = seen | loaded(Unit) | emptied | delivered

// An action as callers write it, with a load's container in a field of its own.
pub type ActionName = seen | loaded | emptied | delivered

pub fn Action.suits(self, unit: Unit) -> Bool {
  match self {
    :seen => true
    :loaded(container) => unit.kind.rank < container.kind.rank
    :emptied => unit.kind is not :parcel
    :delivered => unit.kind is :parcel
  }
}

// The depot chooses `reference`, so that a scanner can safely send a scan again.
pub data Scan { depot: Text, reference: Text, unit: Unit, action: Action, at: Moment }
  where action.suits(unit)

// Returns the bag that the scan put a parcel in.
pub fn Scan.bag(self) -> Unit? {
  if @action is :loaded(container) and container.kind is :bag { container } else { none }
}
