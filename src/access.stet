// Who is calling. Every caller sends a bearer token that's listed in a setting.
import settings
import server/auth
import server/config
import server/http
import server/verbs

const analyst_role = 1
pub const admin_role = 2

// An analyst, a product manager or an administrator, who may read every report.
pub type Analyst = verbs.HasRole<Text, analyst_role>

// Main sets the server's staff role to `admin_role`.
pub type Admin = http.Staff<Text>

pub type Credentials { apps: config.Tokens, analysts: config.Tokens, admins: config.Tokens }

pub fn Credentials.from_env() -> Credentials {
  apps = config.tokens_from_env("APP_TOKENS")
  analysts = config.tokens_from_env("ANALYST_TOKENS")
  admins = config.tokens_from_env("ADMIN_TOKENS")
  if analysts.overlaps(apps) {
    fail settings.invalid("ANALYST_TOKENS", "has a token of the app's")
  }

  if admins.overlaps(apps) or admins.overlaps(analysts) {
    fail settings.invalid("ADMIN_TOKENS", "has a token of the app's or an analyst's")
  }

  Credentials { apps, analysts, admins }
}

pub fn Credentials.sign_in(self, request: http.SignInRequest) -> auth.SignIn<Text> {
  if auth.verify_token(request.bearer(), @admins) is some(proof) {
    return auth.by_proof(proof, admin_role)
  }

  if auth.verify_token(request.bearer(), @analysts) is some(proof) {
    return auth.by_proof(proof, analyst_role)
  }

  // Anyone can take the app's token out of the app, so it only works on routes that ask for its
  // kind.
  auth.restrict_to_routes_of_kind("app", auth.by_token(request.bearer(), @apps))
}
