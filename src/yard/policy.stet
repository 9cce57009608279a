// Sets what sanitation requires.
part of yard

// A policy as a supervisor sends it. Policy has no lower limit of 40 degrees, since saved
// policies and releases' evidence may be colder.
pub data NewPolicy { celsius: ProposedCelsius, days: RequiredDays, turns: RequiredTurns }
pub NewPolicy is Json

// The upper limit is checked as the request is read, and the lower one after the caller's role. A
// `where` can't take its message from a constant, so keep these two in the same words.
pub type ProposedCelsius = Decimal(1) where it <= 120, "must be 40 to 120"

fn refuse_too_cold(celsius: ProposedCelsius) {
  if celsius < 40 {
    fail error.with_field(error.bad_request("must be 40 to 120"), "celsius")
  }
}

pub fn set_policy(edit state: State, tx: Tx, new: NewPolicy) -> Int {
  role = access.require_role(tx, :supervisor)
  refuse_too_cold(new.celsius)
  policy = Policy { celsius: Celsius.units(new.celsius.units), days: new.days, turns: new.turns }
  state.policy = policy
  state.log(tx, role, :set_policy(policy))
}
