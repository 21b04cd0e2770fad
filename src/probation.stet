// The week on probation: what the head needs, and how it's doing.

pub const marks_needed = 16
