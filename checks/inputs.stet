// Builds what the tests and slow/ give to the code that they check. The program doesn't use it.
import /src/lines
import /src/study { Study }

// Reads a study that has one value for each field, without going through `variants.parse`, which
// is the program's way in.
pub fn read_study(text: Str) -> Study { study.from_lines(lines.parse(text)) }
