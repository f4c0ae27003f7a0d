// Makes the values that a test knows to be valid.
import /src/terms { DelayLimit, Keep, Line, Name, Terms }

pub fn name_of(text: Str) -> Name { Name.of(text) else panic("not a name") }

// Adds the newline.
pub fn line_of(text: Str) -> Line { Line.of(concat([text, "\n"])) else panic("not a line") }

pub fn limit_of(time: Duration) -> DelayLimit { DelayLimit.of(time) else panic("not a limit") }

pub fn terms_of(limit: Duration, keep: Keep) -> Terms { Terms { limit: limit_of(limit), keep } }
