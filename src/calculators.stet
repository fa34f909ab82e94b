// The systems that use the rates, which developers add.
import calls { Edit }
import server/backend { Tx, User }
import ./access
import ./journal
import ./names
import ./state { Calculator, CalculatorId, Description, Name, State }

pub data CalculatorDetails { name: Name, description: Description = "" }
pub data ListedCalculator { key id: CalculatorId, details: CalculatorDetails }

fn CalculatorDetails.new(calculator: Calculator) -> CalculatorDetails {
  CalculatorDetails { name: calculator.name, description: calculator.description }
}

export query list(_user: User, db: State) -> List<ListedCalculator> {
  db.calculators.all_by(it => it.name).map(row => {
    ListedCalculator { id: row.key(), details: CalculatorDetails(row.value()) }
  })
}

export query one(_user: User, db: State, id: CalculatorId) -> CalculatorDetails {
  CalculatorDetails(access.calculator(db, id))
}

export mutation add(edit db: State, edit tx: Tx, details: CalculatorDetails) -> CalculatorId {
  access.permit(tx.role, :edit_installed)
  id = CalculatorId(tx.new_id())
  save(edit db, tx, id, details)
  id
}

export mutation update(
  edit db: State,
  edit tx: Tx,
  id: CalculatorId,
  change: Edit<CalculatorDetails>,
) -> CalculatorDetails {
  access.permit(tx.role, :edit_installed)
  details = change.over(CalculatorDetails(access.calculator(db, id)))
  save(edit db, tx, id, details)
  details
}

fn save(edit db: State, tx: Tx, id: CalculatorId, details: CalculatorDetails) {
  if db.calculators.get(id)?.name != details.name {
    names.check_new(details.name)
    if names.has_namesake(db.calculators, id, details.name, it => it.name) {
      fail calls.invalid("There's already a calculator with that name.", field: "name")
    }
  }

  CalculatorDetails { name, description } = details
  (was, now) = (db.calculators.get(id), Calculator { name, description })
  if was == now { return }

  db.calculators.put(id, now)
  journal.record(edit db, tx, :calculator(was, now), calculator: id)
}
