// Every way in which the file system can refuse a call.

pub table Error   | message: Str {
  flash_failed    | "the flash chip failed, so the volume has to be mounted again"
  not_formatted   | "the flash holds no file system"
  wrong_geometry  | "the volume was formatted with another geometry"
  corrupt         | "the volume is damaged"
  no_space        | "the volume has no free block"
  not_found       | "there's no such file or directory"
  already_exists  | "that name is already in use"
  not_a_directory | "that's a file, not a directory"
  is_a_directory  | "that's a directory, not a file"
  not_empty       | "the directory isn't empty"
  invalid_path    | "that path can't be used here"
  name_too_long   | "the name is too long for this volume"
  file_too_large  | "a file can't reach 4 GiB"
  busy            | "a file there is open for writing"
  too_many_files  | "too many files are open"
  read_only       | "the file or the volume is read-only"
  closed          | "the file is closed"
}

Error is Shown {
  fn text(self) -> Text { @message }
}
