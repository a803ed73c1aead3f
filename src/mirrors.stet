// The folders that hold the copies. A copy is a plain file, named by its file's id, and has its
// record beside it. This file says where things are in a mirror, and each part has one job there.
part mirrors/spellings
part mirrors/markers
part mirrors/links
part mirrors/drafts
part mirrors/record_files
part mirrors/patches
part mirrors/removals
part mirrors/reads

import file_details
import io
import system
import tasks
import uuid { Uuid }
import server/store
import ./blocks { block_size, describes, GoodBlock, Manifest, ManifestBuilder, passes }
import ./patience { glance, Hung, patiently }
import ./records { Record }

// The catalog knows a mirror by its name, which is the folder's path as the operator first wrote
// it.
pub type Mirror { pub readonly name: Text, folder: Path }

pub fn Mirror.new(folder: Path) -> Mirror { Mirror { name: folder.display(), folder } }

fn Mirror.copy_path(self, file: Uuid) -> Path { "{@folder}/{file}" }

fn Mirror.draft_path(self, file: Uuid) -> Path { "{@folder}/{file}.part" }

fn Mirror.record_path(self, file: Uuid) -> Path { "{@folder}/{file}.record" }

fn Mirror.note_path(self, file: Uuid) -> Path { "{@folder}/{file}.deleted" }

// What a mirror may have about a file, apart from its bytes.
pub type Sidecar = record | note

fn Mirror.sidecar_path(self, file: Uuid, sidecar: Sidecar) -> Path {
  match sidecar {
    :record => @record_path(file)
    :note => @note_path(file)
  }
}

fn Mirror.marker_path(self) -> Path { "{@folder}/.mirror" }

// Whether that open file is this mirror's copy of `file`.
pub spec fn Mirror.is_copy(self, opened: io.File, file: Uuid) -> Bool {
  opened.name == @copy_path(file).display()
}
