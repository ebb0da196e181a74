// Saves the released containers' trips, for `release --out-dir`.
part of main

const name_characters = ascii_set_where(c => c is 'A'..='Z' | 'a'..='z' | '0'..='9' | '-' | '_')

// Returns false if a trip couldn't be saved, having said why and gone on to the others.
fn save_released(folder: cli.File, containers: [Container], decisions: [Decision]) -> Bool {
  proved require decisions.size == containers.size
  proved require every decision in decisions {
    if decision.standing is :released(_) { decision.judged is not none }
  }

  claim result == (save_trip never failed)
  claim if result {
    every at, container in containers { has_if_released(folder, container, decisions[at]) }
  }

  var are_saved = true
  for at, container in containers {
    if decisions[at].standing is :released(_) and decisions[at].judged is some(judged) {
      save_trip(folder, container, judged.bytes.value) catch e {
        reason = "{container.name}'s trip can't be saved: {e}"
        Log.line("coldcheck: {system.unquoted_line(reason)}")
        are_saved = false
      }
    }
  }

  are_saved
}

fn save_trip(folder: cli.File, container: Container, bytes: [u8]) {
  claim if succeeds { has_trip(folder, container, bytes) }
  claim if fails {
    not is_plain_name(container.name) or io.make_folders failed _ or io.save_new failed _
  }

  if not container.name.bytes.all(byte => name_characters.has(byte)) {
    fail error.other("its name may have only ASCII letters, digits, - and _")
  }

  path = path_for(folder, container.name)
  prove is_path_for(path, folder, container.name)
  io.make_folders(folder.path())
  io.save_new(path, bytes) catch io.Error { reason: :exists, .. } {
    if not already_holds(path, bytes, container) {
      fail error.other("{path} already exists and differs, and no file is ever overwritten")
    }

    // The run that saved it may have been killed before its name was safely on the disk.
    io.sync_parent(path)
  }
}

fn path_for(folder: cli.File, name: Str) -> Path { "{folder.path()}/{name}.fcl" }

fn already_holds(path: Path, bytes: [u8], container: Container) -> Bool {
  // Look first, since reading a pipe could wait forever, and a huge file could fill memory.
  found = io.stat(path) else return false
  found.kind == :file
    and found.size <= bytes.size
    and saved_copies.can_stand_for(io.read(path), bytes, container)
}
