// Reads a request's query, and checks its names.
import error
import url
import server/http { Request }
import ./bad_fields { bad_field }

fn parameters(request: Request) -> List<url.Param> {
  (_, query) = request.target().cut('?')
  url.parse_query(query else "")
}

// The library ignores a query's unknown names, so a misspelled limit would give the totals of all
// time. `hint` tells the caller what they can send instead.
pub fn refuse_other_parameters(request: Request, known: [Text], hint: Literal) {
  for sent in parameters(request) {
    if not known.has(sent.name) { fail bad_field(sent.name, "isn't known; {hint}") }
  }
}

// This is for routes that would have three inputs or more with an `http.Query`. privacy.tests tries
// every combination of a scene's words in a route's typed inputs, and three is too many for it.
pub fn parameter(request: Request, name: Str) -> Text? {
  found = parameters(request).filter(sent => sent.name == name)
  if found.size > 1 { fail bad_field(name, "can only be given once") }

  found.first()?.value
}

pub type Format = json | csv

pub fn format_in(request: Request) -> Format {
  format = Format.from_name(parameter(request, "format") else return :json)
  error.check_field("format", format, "must be json or csv")
}
