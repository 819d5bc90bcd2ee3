import system { FileKind, FsError }

// Sensor and duty files have to be regular files. A link has a date of its own and could lead to a
// file that isn't ours to touch, and a pipe or a device could block a tick forever.
pub table why_not_regular(kind: FileKind) -> FsError? {
  :file   => none
  :folder => :is_folder
  :link   => :link
  else    => :not_file
}
