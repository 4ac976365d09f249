// Lists the parts of a message, and tells which of them are text that can be read.
import extra/mime

pub type Format = plain | flowed(has_delsp: Bool) | html

// A body or an attachment. It has no `format` if it can't be read, as a PDF can't.
pub data Leaf { part: read mime.Part, format: Format? }

// A message that's attached to this one is a single leaf, whatever parts it has.
pub fn leaves_of(part: mime.Part) -> List<Leaf> {
  if part.is_multipart and not part.parts.is_empty() {
    part.parts.flat_map(inner => leaves_of(inner))
  } else {
    [Leaf(part)]
  }
}

pub fn Leaf.new(part: mime.Part) -> Leaf { Leaf { part, format: format_of(part) } }

pub fn name_of(part: mime.Part) -> Text {
  part.headers.file_name() else part.headers.content_type()
}

// Some mail programs send every file as application/octet-stream.
fn format_of(part: mime.Part) -> Format? {
  name = name_of(part).lower_ascii()
  match (part.headers.content_type()[..], name.cut_last('.').1) {
    ("text/plain", _) | ("application/octet-stream", some("txt")) => plain_format_of(part)
    ("text/html", _) | ("application/octet-stream", some("html" | "htm")) => :html
    else => none
  }
}

fn plain_format_of(part: mime.Part) -> Format {
  if not is_marked(part, "format", "flowed") { return :plain }
  :flowed(is_marked(part, "delsp", "yes"))
}

fn is_marked(part: mime.Part, parameter: Str, value: Str) -> Bool {
  part.headers.param_lossy("content-type", parameter) is some(given)
    and given.equals_no_case_ascii(value)
}
