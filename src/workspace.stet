// The folder that holds a review's saved decisions and its export.
import io
import json
import ./decisions { Decisions }

pub type Workspace { folder: Path, _lock: io.Lock }

pub data InUse {}

// The folder stays locked, since two runs would overwrite each other's decisions.
pub fn Workspace.open(take folder: Path) -> Workspace {
  claim never uses files except [io.make_folders, io.lock]

  io.make_folders(folder)
  lock = io.lock("{folder}/", 0s) catch io.Error { reason: :busy, .. } { fail InUse {} }
  Workspace { folder, _lock: lock }
}

pub fn Workspace.decisions_path(self) -> Path { "{@folder}/decisions.json" }

pub fn Workspace.export_path(self) -> Path { "{@folder}/keywords.csv" }

pub fn Workspace.would_overwrite(self, input: Path) -> Bool {
  io.is_same_file(input, @export_path()) or io.is_same_file(input, @decisions_path())
}

// A damaged file is a failure, since the next save would erase what's left of it.
pub fn Workspace.load(self) -> Decisions {
  // It gives the decisions that the file spells, and starts afresh only if there's no file.
  claim every decided: Decisions {
    every io.read(path, _) returned text {
      path == @decisions_path()
        and (not json.spells(text, decided) or (succeeds and result == decided))
    }
  }

  claim io.read called
  claim every io.read(_, _) failed problem { fails or problem.reason is :missing }

  saved = io.read(@decisions_path()) catch io.Error { reason: :missing, .. } {
    return Decisions.new()
  }

  json.decode_saved<Decisions>(saved)
}

pub fn Workspace.save(self, decided: Decisions) {
  claim before io.save(path, text, _) { path == @decisions_path() and json.spells(text, decided) }
  claim if succeeds { io.save returned _ }
  claim never uses files except [io.save]

  io.save(@decisions_path(), json.encode(decided))
}

pub fn Workspace.export(self, text: Str) {
  claim before io.save(path, saved, _) { path == @export_path() and saved == text.bytes }
  claim if succeeds { io.save returned _ }
  claim never uses files except [io.save]

  io.save(@export_path(), text)
}
