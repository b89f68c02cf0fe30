// One of a store's folders, held open so that every call reaches the same one, whatever becomes of
// its path. An io.Folder follows no link, so a link is opened by its path, and then checked.
import io
import system { FsError, OpenFile }

type Attempt = opened(io.Folder) | failed(io.Error)

// One that can't be opened stops only the commands that use it.
pub type Subfolder { path: Path, attempt: Attempt }

// `path` is that of `top`, and then the subfolder's name.
pub fn Subfolder.new(top: io.Folder, path: Path) -> Subfolder {
  attempt = Attempt.opened(open_below(top, path)) catch e { Attempt.failed(e) }
  Subfolder { path, attempt }
}

// The callers give whole paths, since a name that's added to one as data couldn't be a link that
// leaves the folder on its way, as ../store/moved does.
fn last_name(path: Path) -> Text { (path.name() else panic("the path ends in no name")).text() }

fn open_below(top: io.Folder, path: Path) -> io.Folder {
  top.subfolder(last_name(path)) catch io.Error { reason: :link, .. } {
    linked = io.Folder.open_to_edit(path)
    check_inside(top, linked.handle, path)
    linked
  }
}

// `path` is that of `top`, and then the file's name.
pub fn open_file_in(top: io.Folder, path: Path) -> io.File { open_file(top, last_name(path), path) }

// `path` is the one that `name` has in `folder`.
fn open_file(folder: io.Folder, name: Str, path: Path) -> io.File {
  folder.open(name) catch io.Error { reason: :link, .. } {
    linked = io.open(path)
    check_inside(folder, linked.handle, path)
    linked
  }
}

// Fails unless what was opened at `path` is in `folder`, which that path may no longer lead to.
fn check_inside(folder: io.Folder, opened: OpenFile, path: Path) {
  (inner, outer) = (real_path(opened), real_path(folder.handle)) catch reason {
    fail io.error(path, reason)
  }

  if not inner.starts_with(outer) { fail io.error(path, :changed) }
}

// It ends with a slash.
fn real_path(opened: OpenFile) -> Text {
  match FileInfo.real_path_of(opened) {
    :ok(path) => "{path.trim_suffix("/")}/"
    :failed(reason) => fail reason
  }
}

pub fn Subfolder.folder(self) -> read io.Folder {
  match @attempt {
    :opened(folder) => folder
    :failed(reason) => fail reason
  }
}

pub spec fn Subfolder.is_held_by(self, folder: io.Folder) -> Bool {
  @attempt is :opened(held) and held.name == folder.name
}

pub fn Subfolder.own_name(self) -> Text { last_name(@path) }

fn Subfolder.path_of(self, name: Str) -> Path { "{@path}/{name}" }

pub fn Subfolder.name_of(self, name: Str) -> Text { @path_of(name).display() }

pub fn Subfolder.error(self, name: Str, reason: FsError) -> io.Error {
  io.error(@path_of(name), reason)
}

pub fn Subfolder.open(self, name: Str) -> io.File {
  claim if succeeds { result.name == @name_of(name) }

  file = open_file(@folder(), name, @path_of(name)) catch e { fail @error(name, e.reason) }
  io.File.of(file.into_handle(), @name_of(name))
}

// A link to a folder counts as one.
pub fn Subfolder.is_folder(self, name: Str) -> Bool {
  kind = @folder().stat(name)?.kind
  kind == :folder or kind == :link and @open(name).stat().kind is :folder
}
