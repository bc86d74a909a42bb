// The file that a plan is opened from and saved to.
import io
import json
import ./json_errors
import ./plan { Plan }
import ./plan_json { BadException, is_record_of }
import ./refusals { BadMark, Misfit }

pub type PlanFile {
  path: Path,
  // What the file held when it was opened or last saved, or none if it was missing.
  contents: List<u8>? = none,
  // What it held when a save was last refused, if one has been since then.
  refused: List<u8>? = none,
  // What saves have begun to write since the later of those. One that failed may still have got
  // there.
  attempts: List<List<u8>> = [],
  // The plan whose coordinates it holds.
  saved: Plan? = none,
}
  claim if @saved is some(current) { @contents is some(bytes) and is_record_of(bytes, current) }

pub data Unreadable { reason: Text }

pub type SaveFailure = changed_elsewhere | failed(Text)

// What a save found in the file, and refused to replace.
data UnseenChange { found: List<u8> }

// A file that isn't there yet.
pub fn PlanFile.new(path: Path) -> PlanFile { PlanFile { path } }

// Returns the file, and its plan unless it's missing.
pub fn open(path: Path) -> (PlanFile, Plan?) {
  claim never uses files except [files.read]

  // Only a missing file starts a new plan, which a save would then write over it.
  claim if succeeds and result.1 is none {
    any io.read(from, _) failed e { from == path and e.reason is :missing }
  }

  claim if succeeds and result.1 is some(opened) {
    any io.read(from, _) returned bytes {
      from == path and result.0.contents == bytes and every original: Plan {
        if is_record_of(bytes, original) { opened == original }
      }
    }
  }

  claim if succeeds { result.0.path == path }

  contents = io.read(path) catch e {
    if e.reason is :missing { return (PlanFile.new(path), none) }
    fail Unreadable { reason: "{e.unquoted()}" }
  }

  decoded = plan_json.decode(contents) catch e {
    reason = match e {
      json.Error(problem) => json_errors.explain(problem, contents)
      Misfit(misfit) => misfit.message()
      BadMark(mark) => mark.message()
      BadException(exception) => exception.message()
    }

    fail Unreadable { reason: "{path.display()} isn't a valid plan: {reason}" }
  }

  saved: Plan? = if decoded.is_up_to_date { decoded.plan } else { none }
  (PlanFile { path, contents, saved }, decoded.plan)
}

pub fn PlanFile.name(self) -> Text { @path.display() }

pub fn PlanFile.holds(self, current: Plan) -> Bool { @saved == current }

// Whether the call that's claimed about has itself read the plan from this file, or saved it.
pub spec fn PlanFile.was_seen_to_hold(self, current: Plan) -> Bool {
  (any io.read(from, _) returned bytes { from == @path and is_record_of(bytes, current) })
    or any PlanFile.save(_, written) returned _ { written == current }
}

// Whether someone else has put `found` in the file since it held `known`.
fn PlanFile.is_someone_elses(self, found: [u8], known: List<u8>?) -> Bool {
  found != known and not @attempts.has(found)
}

// Whether replacing `found` with `written` would lose a change that no save was refused for yet.
fn PlanFile.would_lose_unseen_change(self, found: [u8], written: [u8]) -> Bool {
  found != written and @is_someone_elses(found, known: @refused else @contents)
}

// Reads the file again, and returns whether someone else has changed it. Unless it's just as it was
// opened or last saved, no plan counts as saved any more.
pub fn PlanFile.look_again(edit self) -> Bool {
  claim never uses files except [files.read]

  // Looking doesn't use up a save's refusal.
  claim identical(self, PlanFile { ..old self, saved: @saved })

  claim @saved
    == if any io.read(from, _) returned bytes { from == @path and bytes == @contents } {
      old @saved
    } else {
      none
    }

  claim result == any io.read(from, _) returned bytes {
    from == @path and bytes != @contents and not @attempts.has(bytes)
  }

  found = read_if_regular(@path)
  if found != @contents { @saved = none }

  // A change that a save was refused for is still someone else's, so `refused` has no say here.
  found is some(bytes) and @is_someone_elses(bytes, known: @contents)
}

// Returns none if it can't be read. A pipe isn't tried, since that could wait forever.
fn read_if_regular(path: Path) -> List<u8>? {
  stat = io.stat(path) catch _ { return none }
  if stat?.kind != :file { return none }
  io.read(path) catch _ { return none }
}

// Replaces the file, whole or not at all. If someone else has changed it since it was opened or
// saved, this fails once for each change, and the next call goes ahead.
pub fn PlanFile.save(edit self, current: Plan) {
  // All that's ever written is the whole of this plan.
  claim before PlanFile.replace_with(_, written) { is_record_of(written, current) }
  claim never uses files except [PlanFile.replace_with]

  // The plan counts as saved just if the write worked.
  claim succeeds == PlanFile.replace_with returned _
  claim succeeds == @holds(current)

  written = plan_json.encode(current).into_bytes()
  @saved = none
  @replace_with(written)
  (@contents, @refused, @attempts, @saved) = (written, none, [], current)
}

fn PlanFile.replace_with(edit self, written: [u8]) {
  proved require @saved is none
  claim never uses files except [io.update]
  claim before io.update(path, _, _, _) { path == old @path }
  claim if succeeds { io.update returned _ }
  claim @path == old @path and @saved is none

  io.update(copy @path, on_disk => {
    claim if succeeds { result == written }

    if on_disk is some(found) and @would_lose_unseen_change(found, written) {
      fail UnseenChange { found: copy found }
    }

    // From here on the file may get these bytes, even if the save goes on to fail.
    @attempts.push_unique(copy written)
    copy written
  }) catch e {
    match e {
      UnseenChange(change) => {
        (@refused, @attempts) = (change.found, [])
        fail SaveFailure.changed_elsewhere
      }
      io.Error(error) => fail SaveFailure.failed("{error.unquoted()}")
    }
  }
}
