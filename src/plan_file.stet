// The file that a plan is opened from and saved to.
import io
import json
import ./plan { Misfit, Plan }
import ./plan_json

// `contents` is what the file held when it was last seen, or none if it was missing. `saved` is the
// plan whose coordinates it holds.
pub type PlanFile { path: Path, contents: List<u8>? = none, saved: Plan? = none }

pub data Unreadable { reason: Text }

pub type SaveFailure = changed_elsewhere | failed(Text)

// A file that isn't there yet.
pub fn PlanFile.new(path: Path) -> PlanFile { PlanFile { path } }

// Returns the file, and its plan unless it's missing.
pub fn open(path: Path) -> (PlanFile, Plan?) {
  contents = io.read(path) catch e {
    if e.reason is :missing { return (PlanFile.new(path), none) }
    fail Unreadable { reason: "{e.unquoted()}" }
  }

  decoded = plan_json.decode(contents) catch e {
    reason = match e {
      json.Error(problem) => "{problem}"
      Misfit(misfit) => misfit.message()
    }

    fail Unreadable { reason: "{path.display()} isn't a valid plan: {reason}" }
  }

  saved: Plan? = if decoded.is_up_to_date { decoded.plan } else { none }
  (PlanFile { path, contents, saved }, decoded.plan)
}

pub fn PlanFile.name(self) -> Text { @path.display() }

pub fn PlanFile.holds(self, current: Plan) -> Bool { @saved == current }

// Replaces the file, whole or not at all. If someone else has changed it since it was last seen,
// this fails, and the next call goes ahead.
pub fn PlanFile.save(edit self, current: Plan) {
  written = plan_json.encode(current).into_bytes()
  var found: List<u8>? = none
  @saved = none
  io.update(@path, on_disk => {
    found = on_disk.map(bytes => copy bytes)
    if found is some(bytes) and found != @contents and bytes != written {
      fail SaveFailure.changed_elsewhere
    }

    written
  }) catch e {
    match e {
      SaveFailure(failure) => {
        @contents = found
        fail failure
      }
      io.Error(error) => fail SaveFailure.failed("{error.unquoted()}")
    }
  }

  (@contents, @saved) = (written, current)
}
