// Looks at and changes the simulated machine's files, behind the program's back.
import file_details
import io
import system
import server/scenarios { main_host, read_file_bytes, write_file }

pub fn contents_of(path: Str) -> List<u8> { read_file_bytes(path) else panic("{path} is missing") }

// Every file on the machine.
pub fn all_files() -> Map<Text, List<u8>> { main_host().edit_disk(disk => copy disk.files) }

// The files below a folder, by their paths from it.
pub fn files_in(folder: Str) -> Map<Text, List<u8>> {
  var found = Map<Text, List<u8>>()
  for path, contents in all_files() {
    if path.strip_prefix("{folder}/") is some(below) { found[below] = contents }
  }

  found
}

pub fn write_files(folder: Str, files: Map<Text, List<u8>>) {
  for path, contents in files { write_file("{folder}/{path}", contents) }
}

pub fn container_names() -> Text {
  all_files().keys().filter_map(path => path.strip_prefix("store/containers/")).sorted().join(" ")
}

pub fn damage(path: Str, at: Size, is_cut: Bool) {
  var contents = contents_of(path)
  if is_cut { contents.truncate(at) } else { contents[at] ^= 0x10 }
  write_file(path, contents)
}

// Returns where a file's last `count` blocks begin.
pub fn block_start(contents: [u8], count: Int) -> Int {
  var at = contents.size
  for _ in 0..count { at -= 16 + Int(contents.load_le64(at - 16)) }
  at
}

pub fn make_unreadable(folder: Path, name: Str) {
  main_host().edit_disk(disk => {
    with Fs, Disk, FileInfo, FileControl = edit disk {
      file_details.chmod("{folder}/{name}", 0) catch e { panic("{e}") }
    }
  })
}

pub fn move(from: Str, to: Str) {
  main_host().run_function(() => io.rename(system.any_path(from), system.any_path(to)) catch e {
    panic("{e}")
  })
}

// Makes a symbolic link, in place of any that's there.
pub fn make_link(at: Str, to: Str) {
  main_host().run_function(() => {
    io.remove(system.any_path(at)) catch e { panic("{e}") }
    file_details.make_symlink(system.any_path(to), system.any_path(at)) catch e { panic("{e}") }
  })
}

pub fn make_hard_link(from: Path, at: Path) {
  main_host().edit_disk(disk => {
    with Fs, Disk, FileInfo, FileControl = edit disk {
      file_details.make_hard_link(from, at) catch e { panic("{e}") }
    }
  })
}
