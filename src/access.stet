// Who is calling. Every caller sends a bearer token that's listed in a setting.
import server/auth
import server/config
import server/http

pub type Credentials { apps: config.Tokens }

pub fn Credentials.from_env() -> Credentials {
  Credentials { apps: config.tokens_from_env("APP_TOKENS") }
}

// Anyone can take the app's token out of the app, so it only works on routes that ask for its kind.
pub fn Credentials.sign_in(self, request: http.SignInRequest) -> auth.SignIn<Text> {
  auth.restrict_to_routes_of_kind("app", auth.by_token(request.bearer(), @apps))
}
