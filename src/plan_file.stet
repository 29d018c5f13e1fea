// Keeps the plan in a JSON file.
import io
import json
import sha256
import ./plan { Plan }
import ./refusal { Refusal, refusal }

pub type PlanFile {
  path: Path,
  pub readonly saved: Frozen<Plan>,
  // Hashes of what this program may have left in the file. A save that fails may still have been
  // written, so there can be several.
  own_versions: List<[u8; 32]>,
}

// A missing file is an empty plan. Any other problem is refused, so that it can't be saved over.
pub fn PlanFile.open(path: Path) -> PlanFile fails Refusal {
  claim if succeeds {
    io.read returned _ or io.read failed io.Error { reason: :missing, .. }
  }

  contents = io.read(path) catch e {
    if e.reason is :missing {
      return PlanFile { path, saved: Frozen.of(Plan {}), own_versions: [] }
    }

    fail refusal("{e.unquoted()}")
  }

  saved = json.decode_saved<Plan>(contents) catch e { fail refusal("that file isn't a plan: {e}") }
  PlanFile { path, saved: Frozen.of(saved), own_versions: [sha256.sha256(contents)] }
}

// This is refused if something else has changed the file, such as a second copy of this program.
pub fn PlanFile.save(edit self, current: Frozen<Plan>) fails Refusal {
  // A plan counts as saved only once it's been written.
  claim if succeeds { io.update returned _ and identical(@saved, current) }
  claim if fails { identical(@saved, old @saved) }

  contents = (json.pretty(json.encode(current.value)) + "\n").into_bytes()
  version = sha256.sha256(contents)
  @own_versions.push_unique(version)
  io.update(@path, wait: 1s, found => {
    if found is some(bytes) and not @own_versions.has(sha256.sha256(bytes)) {
      fail refusal("another program has changed the file")
    }

    contents
  }) catch io.Error(e) {
    fail refusal("{e.unquoted()}")
  }

  @saved = current
  @own_versions = [version]
}
