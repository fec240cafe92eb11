// The library ignores an unknown parameter and takes an empty one as left out, so after a slip it
// would quietly do something else. Check a request here before reading its inputs, so that a
// mistyped name is blamed and not the one that it leaves missing.
import error
import url
import server/http { Request }

// Fails at the first parameter that isn't allowed.
pub fn check_query(request: Request, known: [Text], allows_empty: Bool = true) {
  query = request.target().cut('?').1 else return
  for parameter in url.parse_query(query) {
    if not known.has(parameter.name) {
      fail bad_parameter(parameter.name, "it isn't a parameter of this route")
    }

    if parameter.value.is_empty() and not allows_empty {
      fail bad_parameter(parameter.name, "it can't be empty")
    }
  }
}

pub fn bad_parameter(name: Str, reason: error.Sentence) -> error.Error {
  error.with_field(error.bad_request(reason), name)
}
