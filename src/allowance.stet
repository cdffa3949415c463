// Limits how many texts each address has taken in a day, so that one caller can't fill the relay.
//
// The count is part of the stored state, so a text is counted by the very change that saves it.
// server/rate can't refund a refused command, and makes addresses share counts when it has many.
import server/store
import ./refusal { Refusal }

const day = 24h

// Where a command came from, and how many texts that address may have taken in any 24 hours.
pub data Sender { address: Text, texts_per_day: Int }

// Who sent a text and when, and a number that tells apart those of the same millisecond.
pub type TextKey = (Text, Moment, Int)

data TextIndexes { due: store.Due }

TextIndexes is store.Indexes<TextKey, ()> {
  fn add_keys(edit self, key: TextKey, _row: ()) { @due.add(key.1 + day) }
}

// It isn't saved, so a restart gives every address its whole allowance.
pub type Allowances { texts: store.Table<TextKey, (), store.Unsaved, TextIndexes> = store.Table() }

pub Allowances is store.Tables

pub fn Allowances.new() -> Allowances { Allowances {} }

// Returns how many texts this address has had taken in the last 24 hours.
pub fn Allowances.spent(self, address: Str, now: Moment) -> Size {
  @texts.all().under(address).after((address, now - day)).count()
}

// Whether the only difference is a new text, which this address sent at this time.
pub spec fn Allowances.has_one_more_than(
  self,
  before: Allowances,
  address: Text,
  at: Moment,
) -> Bool {
  key = (address, at, before.texts.count_under((address, at)))
  before.texts.row(key) is none
    and @texts.row(key) is not none
    and @texts.differs_only_at(before.texts, key)
}

pub fn Allowances.spend(edit self, sender: Sender, now: Moment) fails Refusal {
  claim fails == ((old self).spent(sender.address, now) >= sender.texts_per_day)
  claim if fails { identical(self, old self) }

  claim if succeeds { @has_one_more_than(old self, sender.address, now) }

  if @spent(sender.address, now) >= sender.texts_per_day { fail Refusal.too_many_texts }
  @texts.insert((sender.address, now, @texts.count_under((sender.address, now))), ())
}

pub fn Allowances.expiries(self) -> store.Times<TextKey> { @texts.times(it => it.due) }

// Frees the memory of a text that no longer counts.
pub fn Allowances.forget(edit self, key: TextKey) { @texts.remove(key) }
