// Who is calling, and what they may do. Everyone who is signed in may read everything.
import error
import settings
import server/auth
import server/config
import server/http
import server/saved_state { Tx }

// The server library knows a role by its rank.
pub table Role | rank: Int {
  auditor      | 1
  worker       | 2
  supervisor   | 3
}

pub type Tokens { auditors: config.Tokens, workers: config.Tokens, supervisors: config.Tokens }

pub fn tokens_from_env() -> Tokens {
  supervisors = config.tokens_from_env("SUPERVISOR_TOKENS")
  workers = if settings.has("WORKER_TOKENS") {
    config.tokens_from_env("WORKER_TOKENS")
  } else {
    config.empty_tokens()
  }

  auditors = if settings.has("AUDITOR_TOKENS") {
    config.tokens_from_env("AUDITOR_TOKENS")
  } else {
    config.empty_tokens()
  }

  if workers.overlaps(supervisors) {
    fail settings.invalid("WORKER_TOKENS", "shares a token with another role")
  }

  if auditors.overlaps(supervisors) or auditors.overlaps(workers) {
    fail settings.invalid("AUDITOR_TOKENS", "shares a token with another role")
  }

  Tokens { auditors, workers, supervisors }
}

pub fn Tokens.sign_in(self, request: http.SignInRequest) -> auth.SignIn<Text> {
  if auth.verify_token(request.bearer(), @supervisors) is some(supervisor) {
    return auth.by_proof(supervisor, Role.supervisor.rank)
  }

  if auth.verify_token(request.bearer(), @workers) is some(worker) {
    return auth.by_proof(worker, Role.worker.rank)
  }

  auth.by_proof(auth.verify_token(request.bearer(), @auditors), Role.auditor.rank)
}

// A supervisor may do whatever a worker may.
pub fn has_role(tx: Tx, role: Role) -> Bool { tx.role >= role.rank }

pub fn require_role(tx: Tx, role: Role) {
  if not has_role(tx, role) {
    fail error.forbidden("this takes a {role}", code: "not_allowed")
  }
}
