// What the routes share for the fields of a body or a query.
import error

// Of an account, a hotel or a holiday.
pub type Name = Text where 1 <= it.char_count() <= 100

// A 400 that says which field is wrong.
pub fn bad_field(field: Str, reason: error.Sentence, code: error.Sentence = "") -> error.Error {
  error.with_field(error.bad_request(reason, code), field)
}
