// A hidden folder of frames that have been written, but aren't in place yet. Each parcel has its
// own, so that several can be written at once.

import codec
import io
import ./countdown
import ./warnings

pub type Drafts {
  name: Text,
  inside: io.Folder,
  parent: io.Folder,
  file_names: Map<Size, Text> = Map(),  // By its number, the name that each draft is to have.
}

// One that's ready to be moved into a folder.
pub type Draft {
  pub readonly file_name: Str,
  number: Size,
  inside: read io.Folder,
  destination: read io.Folder,
}

pub fn Drafts.new(folder: Path) -> Drafts {
  parent = io.Folder.open_to_edit(folder)
  name = ".drafts-{codec.hex(Random.bytes(8))}"
  parent.make_folders(name, mode: 0o700, durable: false)
  Drafts { name, inside: parent.subfolder(name), parent }
}

// Whether the frames' folder has something by this name, which a draft can't replace.
pub fn Drafts.is_taken(self, file_name: Str) -> Bool { @parent.exists(file_name) }

pub fn Drafts.write(edit self, number: Size, take file_name: Text, bytes: [u8]) {
  file = @inside.create_new("{number}", none)
  file.write_at(0, bytes)
  file.close()
  @file_names[number] = file_name
}

// Returns none if that draft wasn't written.
pub fn Drafts.get(self, number: Size, destination: io.Folder) -> Draft? {
  Draft { file_name: try @file_names.get(number), number, inside: @inside, destination }
}

// Returns false, and discards the draft, if its name is taken or anything else goes wrong.
pub fn Draft.move(self) -> Bool {
  @inside.rename_new("{@number}", @file_name, durable: false, into: @destination) catch _ {
    @inside.remove("{@number}", durable: false) catch _ {}
    return false
  }

  true
}

// Frees the numbers for other frames.
pub fn Drafts.forget(edit self) { @file_names.clear() }

// Removes the hidden folder, apart from whatever there's no time for.
pub fn Drafts.remove(self) {
  @try_to_remove() catch e {
    if e.reason is not :missing { warnings.print("{e}") }
  }
}

fn Drafts.try_to_remove(self) {
  if not countdown.has_time_for(:tidying) { return }
  for name in @inside.list_names() {
    @inside.remove(name, durable: false)
    if not countdown.has_time_for(:tidying) { return }
  }

  _ = @parent.remove_folder_if_empty(@name, durable: false)
}
