// The records that are kept in the browser. Only this file knows which slot has each kind's.
import storage
import ./rules/pool { Kind, SpringNumber }
import ./rules/records { Records, Score }

// The valley's slot is the one from before there were two kinds. Stet can't return a slot from a
// function, so reading and saving each pick theirs.
live valley = storage.slot("records", Records())
live mountain = storage.slot("mountain_records", Records())

pub fn best(kind: Kind, number: SpringNumber) -> Score? {
  match kind {
    :valley => @valley.value.best(number)
    :mountain => @mountain.value.best(number)
  }
}

// Returns true for her best here yet.
pub fn add(kind: Kind, number: SpringNumber, score: Score) -> Bool {
  match kind {
    :valley => @valley.change(it => it.add(number, score))
    :mountain => @mountain.change(it => it.add(number, score))
  }
}
