import ../snippets/entry { Entry }

// What the snippet editor was opened with, while it's open.
pub var opened: Entry? = none

pub fn open(entry: Entry) { @opened = entry }

pub fn close() { @opened = none }
