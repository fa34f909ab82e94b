// The rates and limits that the register follows.
import calls { Edit }
import unicode
import server/backend { Tx, User }
import ../share/amounts { Unit }
import ./access
import ./journal
import ./state { Description, Name, Rate, RateId, State }

pub data RateDetails { name: Name, unit: Unit = :percent, description: Description = "" }
pub data ListedRate { key id: RateId, details: RateDetails }

fn RateDetails.new(rate: Rate) -> RateDetails {
  RateDetails { name: rate.name, unit: rate.unit, description: rate.description }
}

export query list(_user: User, db: State) -> List<ListedRate> {
  db.rates
    .all_by(it => it.name)
    .map(row => ListedRate { id: row.key(), details: RateDetails(row.value()) })
}

export mutation add(edit db: State, edit tx: Tx, details: RateDetails) -> RateId {
  access.permit(tx.role, :edit_official)
  id = RateId(tx.new_id())
  save(edit db, tx, id, details)
  id
}

export mutation update(
  edit db: State,
  edit tx: Tx,
  id: RateId,
  change: Edit<RateDetails>,
) -> RateDetails {
  access.permit(tx.role, :edit_official)
  details = change.over(RateDetails(access.rate(db, id)))
  save(edit db, tx, id, details)
  details
}

fn save(edit db: State, tx: Tx, id: RateId, details: RateDetails) {
  namesake = db.rates.find(it => it.name, unicode.name_key(details.name))
  if namesake is some((other_id, _)) and other_id != id {
    fail calls.invalid("There's already a rate with that name.", field: "name")
  }

  RateDetails { name, unit, description } = details
  (was, now) = (db.rates.get(id), Rate { name, unit, description })
  if was == now { return }

  db.rates.put(id, now)
  journal.record(edit db, tx, :rate(was, now), rate: id)
}
