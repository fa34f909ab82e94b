// The rates and limits that the register follows.
import calls { Edit }
import time { Date }
import server/backend { Now, Tx, User }
import ../share/amounts { Unit }
import ./access
import ./journal
import ./names
import ./office
import ./official { OfficialValue }
import ./state { Description, Name, Rate, RateId, State }

pub data RateDetails { name: Name, unit: Unit = :percent, description: Description = "" }

// `next` is the first value that has yet to take effect.
pub data ListedRate {
  key id: RateId,
  details: RateDetails,
  current: OfficialValue?,
  next: OfficialValue?,
}

pub data RatePage {
  details: RateDetails,
  has_values: Bool,
  values: List<OfficialValue>,
  today: Date,
}

fn RateDetails.new(rate: Rate) -> RateDetails {
  RateDetails { name: rate.name, unit: rate.unit, description: rate.description }
}

export query list(_user: User, now: Now, db: State) -> List<ListedRate> {
  today = office.today(now)
  db.rates.all_by(it => it.name).map(row => {
    values = official_values(db, row.key())
    ListedRate {
      id: row.key(),
      details: RateDetails(row.value()),
      current: values.last_where(value => value.from <= today),
      next: values.first_where(value => value.from > today),
    }
  })
}

export query one(_user: User, now: Now, db: State, id: RateId) -> RatePage {
  RatePage {
    details: RateDetails(access.rate(db, id)),
    has_values: db.has_values(id),
    values: official_values(db, id),
    today: office.today(now),
  }
}

fn official_values(db: State, id: RateId) -> List<OfficialValue> {
  db.official_of(id).list().map(entry => OfficialValue(entry))
}

export mutation add(edit db: State, edit tx: Tx, details: RateDetails) -> RateId {
  access.permit(tx.role, :edit_official)
  id = RateId(tx.new_id())
  if db.rates.has(id) { panic("an id is never given twice") }
  save(edit db, tx, id, details)
  id
}

export mutation update(
  edit db: State,
  edit tx: Tx,
  id: RateId,
  change: Edit<RateDetails>,
) -> RateDetails {
  access.permit(tx.role, :edit_official)
  saved = access.rate(db, id)
  details = change.over(RateDetails(saved))
  if details.unit != saved.unit and db.has_values(id) {
    fail calls.invalid("The unit can't change now that this rate has values.", field: "unit")
  }

  save(edit db, tx, id, details)
  details
}

fn save(edit db: State, tx: Tx, id: RateId, details: RateDetails) {
  if db.rates.get(id)?.name != details.name {
    names.check_new(details.name)
    if names.has_namesake(db.rates, id, details.name, it => it.name) {
      fail calls.invalid("There's already a rate with that name.", field: "name")
    }
  }

  RateDetails { name, unit, description } = details
  (was, now) = (db.rates.get(id), Rate { name, unit, description })
  if was == now { return }

  db.rates.put(id, now)
  journal.record(edit db, tx, :rate(was, now), rate: id)
}
