// Who is calling, and what they may do. Everyone who is signed in may read everything.
import error
import json { Json }
import settings
import server/auth
import server/config
import server/http
import server/saved_state { Tx }

// The server library knows a role by its rank.
pub table Role | rank: Int {
  auditor      | 1
  worker       | 2
  supervisor   | 3
}

pub Role is Json

pub type Tokens { auditors: config.Tokens, workers: config.Tokens, supervisors: config.Tokens }

pub fn tokens_from_env() -> Tokens {
  supervisors = config.tokens_from_env("SUPERVISOR_TOKENS")
  workers = if settings.has("WORKER_TOKENS") {
    config.tokens_from_env("WORKER_TOKENS")
  } else {
    config.empty_tokens()
  }

  auditors = if settings.has("AUDITOR_TOKENS") {
    config.tokens_from_env("AUDITOR_TOKENS")
  } else {
    config.empty_tokens()
  }

  if workers.overlaps(supervisors) {
    fail settings.invalid("WORKER_TOKENS", "shares a token with another role")
  }

  if auditors.overlaps(supervisors) or auditors.overlaps(workers) {
    fail settings.invalid("AUDITOR_TOKENS", "shares a token with another role")
  }

  Tokens { auditors, workers, supervisors }
}

pub fn Tokens.sign_in(self, request: http.SignInRequest) -> auth.SignIn<Text> {
  if auth.verify_token(request.bearer(), @supervisors) is some(supervisor) {
    return auth.by_proof(supervisor, Role.supervisor.rank)
  }

  if auth.verify_token(request.bearer(), @workers) is some(worker) {
    return auth.by_proof(worker, Role.worker.rank)
  }

  auth.by_proof(auth.verify_token(request.bearer(), @auditors), Role.auditor.rank)
}

// Returns the role that a change is made in, and refuses one below `least`. So a supervisor may do
// whatever a worker may.
pub fn require_role(tx: Tx, least: Role) -> Role {
  role = Role.all.first_where(role => role.rank == tx.role) else panic("a caller has a role")
  if role.rank < least.rank {
    fail error.forbidden("this takes a {least}", code: "not_allowed")
  }

  role
}
