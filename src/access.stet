// Who may do what. Everyone who has been invited may read the whole register, and each mutation
// begins by asking `permit`. If one forgets, `State.rules` still stops it.
import calls
import ./comparison { Comparison }
import ./history { History }
import ./roles
import ./roles { Role }
import ./state { Calculator, CalculatorId, Pair, Rate, RateId, State }

pub type Action =
  | edit_official
  | review
  | check_cases
  | correct_cases
  | withdraw_loads
  | edit_installed
  | load_cases
  | manage_people

table may(role: Role, action: Action) -> Bool {
  :analyst   | :edit_official or :review      => true
  :analyst   | :check_cases or :correct_cases => true
  :analyst   | :withdraw_loads                => true
  :developer | :edit_installed or :load_cases => true
  :admin     | :manage_people                 => true
  _          | _                              => false
}

const casework_refusal = "Only an analyst can check a case, correct its day, or withdraw a load."

table refusal(action: Action) -> Str {
  :edit_official  => "Only an analyst can change rates and their official values."
  :review         => "Only an analyst can mark days as reviewed, or take a review back."
  :check_cases    => casework_refusal
  :correct_cases  => casework_refusal
  :withdraw_loads => casework_refusal
  :edit_installed => "Only a developer can change calculators and what's installed in them."
  :load_cases     => "Only a developer can load cases."
  :manage_people  => "Only an admin can manage people."
}

// The page offers just these, so it never has to test a role itself.
pub fn allowed(rank: Int) -> List<Action> {
  Action.all.filter(action => may(roles.with_rank(rank), action))
}

pub fn permit(rank: Int, action: Action) {
  claim if action is :edit_official | :review | :check_cases | :correct_cases | :withdraw_loads {
    succeeds == (rank == Role.analyst.rank())
  }

  claim if action is :edit_installed | :load_cases { succeeds == (rank == Role.developer.rank()) }

  if not may(roles.with_rank(rank), action) { fail calls.forbidden(refusal(action)) }
}

pub fn rate(db: State, id: RateId) -> Rate {
  db.rates.get(id) else fail calls.not_found("There's no such rate.")
}

pub fn calculator(db: State, id: CalculatorId) -> Calculator {
  db.calculators.get(id) else fail calls.not_found("There's no such calculator.")
}

pub fn official(db: State, id: RateId) -> History {
  _ = rate(db, id)
  db.official_of(id)
}

pub fn comparison(db: State, pair: Pair) -> Comparison {
  _ = (rate(db, pair.rate), calculator(db, pair.calculator))
  db.comparison(pair)
}
