// The three forms of a line in an inventory.
import json { Json }

// `modified` is in seconds since 1970.
pub data EntryLine is Json { path: Text, kind: Text, size: Int, modified: Int }

pub data UnexaminedLine is Json { path: Text, error: Text }

// This one isn't an entry. `unread` is a folder's path, or "." for the top.
pub data UnreadLine is Json { unread: Text, error: Text }
