// Tells a figure or a page that this program saved from any other file, by how it begins.

// These are written out, and not taken from the code that draws, because a drawing that an earlier
// version saved has to be known too. If drawings come to begin another way, add that here.
const figure: Str = """
  <svg xmlns="http://www.w3.org/2000/svg" width="0" height="0"
    viewBox="0 0 0 0" font-family="sans-serif" font-size="13">
  <rect width="0" height="0" fill="#ffffff"/>
  <text x='16' y='34' font-weight='bold'>
  """

const page: Str = """
  <!doctype html><meta charset="utf-8"><title>Examples that need correcting</title>
  <style>
    body \{ font-family: sans-serif; margin: 2em; }
    h1, h2 \{ break-after: avoid; }
    svg \{ max-width: 100%; height: auto; margin: 0 1em 1em 0; border: 1px solid #d0cabb; }
    svg \{ vertical-align: top; break-inside: avoid; }
  </style>
  <h1>
  """

// This much of a file is enough to tell.
pub const head_size = 1024

// Digits don't count, since figures differ in size.
pub fn is_drawing(head: [u8]) -> Bool {
  shape = without_digits(head)
  shape.starts_with(without_digits(figure)) or shape.starts_with(without_digits(page))
}

fn without_digits(text: [u8]) -> List<u8> { text.filter(byte => not byte.is_digit()) }
