// Japanese is typed in two widths, so a heading or a name is put in one before it's compared.
import unicode

pub fn at_usual_width(text: Str) -> Text { unicode.trim(unicode.nfkc(text)) }

expect at_usual_width("のぞみ１号\u{3000}") == "のぞみ1号"
