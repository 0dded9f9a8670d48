// The ids and names that callers choose.

// An id that's part of a path, and so needs no escaping there.
pub type Slug = Text
  where is_slug(it), "must be 1 to 100 letters, digits, '-', '_' or '.', and not start with '.'"

pub type LibraryId = Slug
pub type ArticleId = Slug
pub type StatementId = Slug

// The website's own name for an event or a version, or one of its session IDs. It's compared
// exactly.
pub type WebsiteId = Text where 1 <= it.size <= 256

// Text for people to read, such as a library's name.
pub type Label = Text where 1 <= it.size <= 1_000

// A label that librarians know an article by. It's kept as it was sent, and needn't be unique.
pub type Doi = Text
  where is_doi(it), "must start with '10.', have a '/', and have at most 256 bytes"

fn is_doi(text: Str) -> Bool {
  text.size <= 256 and text.starts_with("10.") and text.has('/')
}

fn is_slug(text: Str) -> Bool {
  1 <= text.size <= 100
    and not text.starts_with(".")
    and text.bytes.all(c => c.is_letter() or c.is_digit() or c is '-' | '_' | '.')
}

expect is_slug("eth-zurich") and is_slug("2026.14_b")
expect not is_slug(each("", "..", "a/b", "a b", "é", "a".repeat(101)))
