// How a beamline file and a file of goals both mark their lines and comments.
import scan { Scanner }

// Drops a byte-order mark, and ends every line with LF, which is the only line end that a Scanner
// counts or stops a comment at.
pub fn normalized(text: Str) -> Text {
  text.trim_prefix("\u{feff}").replace("\r\n", "\n").replace("\r", "\n")
}

// The text has to be normalized.
pub fn scanner(text: Str) -> Scanner { scan.new(text, scan.Comments { line: "#" }) }
