// Bytes that the arena skipped.

// Why bytes were skipped. What's left of a partly filled gap keeps that gap's cause.
pub type Cause = padding | chunk_end

pub data Gap { offset: Size, size: Size, cause: Cause }
