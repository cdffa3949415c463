// Limits how many commands of one kind each address has taken in a day, so that one caller can't
// fill the relay.
//
// The count is part of the State, so a command is counted by the very change that saves it.
// server/rate can't refund a refused command, and makes addresses share counts when it has many.
import server/store
import ./refusal { Refusal }

const day = 24h

// What's limited. A hold is counted each time that LATER makes or renews one.
pub type Kind = texts | holds

// Where a command came from, and how many of its kind that address may have taken in any 24 hours.
pub data Sender { address: Text, per_day: Int }

// A charge stands for one command that was taken, and has none of its words. It has who sent it and
// when, and a number that tells apart those of the same millisecond.
pub type ChargeKey = (Text, Moment, Int)

data ChargeIndexes { due: store.Due }

ChargeIndexes is store.Indexes<ChargeKey, ()> {
  fn add_keys(edit self, key: ChargeKey, _row: ()) { @due.add(key.1 + day) }
}

// It isn't saved, so a restart gives every address its whole allowance.
pub type Allowances {
  charges: store.Table<ChargeKey, (), store.Unsaved, ChargeIndexes> = store.Table(),
}

pub Allowances is store.Tables

pub fn Allowances.new() -> Allowances { Allowances {} }

// Returns how many commands this address has had taken in the last 24 hours.
pub fn Allowances.spent(self, address: Str, now: Moment) -> Size {
  @charges.all().under(address).after((address, now - day)).count()
}

// Whether the only difference is a new command, which this address sent at this time.
pub spec fn Allowances.has_one_more_than(
  self,
  before: Allowances,
  address: Text,
  at: Moment,
) -> Bool {
  key = (address, at, before.charges.count_under((address, at)))
  before.charges.row(key) is none
    and @charges.row(key) is not none
    and @charges.differs_only_at(before.charges, key)
}

pub fn Allowances.spend(edit self, sender: Sender, now: Moment, refusal: Refusal) fails Refusal {
  claim fails == ((old self).spent(sender.address, now) >= sender.per_day)
  claim if fails { identical(self, old self) }

  claim if succeeds { @has_one_more_than(old self, sender.address, now) }

  if @spent(sender.address, now) >= sender.per_day { fail refusal }
  @charges.insert((sender.address, now, @charges.count_under((sender.address, now))), ())
}

pub fn Allowances.expiries(self) -> store.Times<ChargeKey> { @charges.times(it => it.due) }

pub fn Allowances.drop_charge(edit self, key: ChargeKey) { @charges.remove(key) }
