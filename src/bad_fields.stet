// The 400 that names the field or the parameter that's wrong.
import error { Sentence }

pub fn bad_field(name: Str, take reason: Sentence) -> error.Error {
  error.with_field(error.bad_request(reason), name)
}

// Both a report's months and a range's dates run `from` one `through` another.
pub fn ends_before_it_starts() -> error.Error { bad_field("through", "can't be earlier than from") }
