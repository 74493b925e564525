// Who may call the service. The nightly job has a role of its own, so that it can't confirm the
// removals that it causes.
import settings
import server/auth
import server/config
import server/http
import server/verbs

// Each role may also do all that the lower ones may.
pub const reader = 0
pub const submitter = 1
pub const admin = 2

pub type Reader = http.SignedIn<Text>
pub type Submitter = verbs.HasRole<Text, submitter>
pub type Admin = verbs.HasRole<Text, admin>

pub type Tokens { admins: config.Tokens, submitters: config.Tokens, readers: config.Tokens }

pub fn tokens_from_env() -> Tokens {
  admins = config.tokens_from_env("ADMIN_TOKENS")
  submitters = optional_tokens("ROSTER_TOKENS")
  readers = optional_tokens("READER_TOKENS")

  // A token in two lists would give the higher role to whoever was meant to have the lower.
  if submitters.overlaps(admins) {
    fail settings.invalid("ROSTER_TOKENS", "one of its tokens also has a higher role")
  }

  if readers.overlaps(admins) or readers.overlaps(submitters) {
    fail settings.invalid("READER_TOKENS", "one of its tokens also has a higher role")
  }

  Tokens { admins, submitters, readers }
}

inline fn optional_tokens(setting: Literal) -> config.Tokens {
  if settings.has(setting) { config.tokens_from_env(setting) } else { config.empty_tokens() }
}

pub fn Tokens.sign_in(self, request: http.SignInRequest) -> auth.SignIn<Text> {
  if auth.verify_token(request.bearer(), @admins) is some(proof) {
    return auth.by_proof(proof, admin)
  }

  if auth.verify_token(request.bearer(), @submitters) is some(proof) {
    return auth.by_proof(proof, submitter)
  }

  auth.by_proof(auth.verify_token(request.bearer(), @readers), reader)
}
