part of papers

// A page that was in the back/forward cache, or frozen, runs for a moment before `sittings` hears
// what other tabs did meanwhile. It mustn't save a paper, or the timer, until then.
live is_catching_up = catch_up.running

task catch_up_on_waking {
  window.on_pageshow(event => if event.persisted { catch_up() })
  document.on("resume", _ => catch_up())
}

// A paper that this page couldn't save hides what another tab saves in its place.
fn check_unsaved() {
  if @sittings.has_failed { catch_up() }
}

action catch_up() {
  restart if running

  disk = await wait_for_disk() else return
  if not @sittings.is_saved { settle_unsaved(disk) }
}

// Waits until this page has the papers that are on disk, and returns what's there. A page that has
// an unsaved change may never have them, so that doesn't wait.
fn wait_for_disk() -> OnDisk? {
  loop {
    disk = try await read_disk()
    keys = @sittings.all.keys() + @sittings.unreadable
    if not @sittings.is_saved
        or (disk.current == @current and disk.keys.sorted() == keys.sorted()) {
      return disk
    }

    await sleep(50ms)
  }
}

// This page's unsaved copy won't give way by itself, and is the newer unless the paper has ended.
fn settle_unsaved(disk: OnDisk) {
  if disk.current is some(theirs) and theirs.ended is not none { save(theirs) }
}

// The key of every saved paper, and the saved copy of the one that's under way on this page.
data OnDisk { keys: List<Text>, current: Sitting? }

// `storage.records` can't be asked to look again, so this reads the files that it keeps them in,
// which its guide names "NAME/KEY". Returns none if the browser won't list them.
fn read_disk() -> OnDisk? {
  folder = "{records_name}/"
  listed = try await Storage.files(folder)
  files = Map.of(listed, ((name, file)) => ("{name.trim_prefix(folder)}", file))
  var disk = OnDisk { keys: files.keys(), current: none }
  if @current is some(open) and files.get(key_for(open.number)) is some(file) {
    disk.current = json.try_decode<Sitting>(await Files.read_text(file) else return disk)
  }

  disk
}
