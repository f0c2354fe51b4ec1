// Why a call was refused.

pub table Reason  | message: Str {
  missing         | "no such file or directory"
  exists          | "already exists"
  not_a_directory | "not a directory"
  is_a_directory  | "is a directory"
  not_empty       | "directory not empty"
  is_root         | "the root can't be removed, renamed or replaced"
  into_itself     | "a directory can't be moved into itself"
  invalid_path    | "a path can't be empty, or contain \"..\" or a NUL, or end in \".\" to remove or rename"
  too_large       | "file too large for max_size, or over 2^56 bytes"
  not_a_link      | "not a symbolic link"
  too_many_links  | "more than 40 symbolic links in one path"
}

// The path is spelled as the caller spelled it.
pub data Error { path: Text, reason: Reason }

Error is Shown {
  fn text(self) -> Text { "{@path}: {@reason.message}" }
}
