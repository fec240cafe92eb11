// Who is calling. Every caller sends a bearer token that's listed in a setting.
import settings
import server/auth
import server/config
import server/http
import server/verbs

const analyst_role = 1

// An analyst or a product manager, who may read every report.
pub type Analyst = verbs.HasRole<Text, analyst_role>

pub type Credentials { apps: config.Tokens, analysts: config.Tokens }

pub fn Credentials.from_env() -> Credentials {
  apps = config.tokens_from_env("APP_TOKENS")
  analysts = config.tokens_from_env("ANALYST_TOKENS")
  if analysts.overlaps(apps) {
    fail settings.invalid("ANALYST_TOKENS", "has a token of the app's")
  }

  Credentials { apps, analysts }
}

pub fn Credentials.sign_in(self, request: http.SignInRequest) -> auth.SignIn<Text> {
  if auth.verify_token(request.bearer(), @analysts) is some(proof) {
    return auth.by_proof(proof, analyst_role)
  }

  // Anyone can take the app's token out of the app, so it only works on routes that ask for its
  // kind.
  auth.restrict_to_routes_of_kind("app", auth.by_token(request.bearer(), @apps))
}
