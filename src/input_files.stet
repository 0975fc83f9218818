// Reads the three kinds of file that the command line names, and says which file is at fault.
import cli
import io
import ./decisions { Decisions }
import ./input
import ./lifts { Lift }
import ./schedule { Bin, Schedule }

// A problem that stops the run before it has sent anything.
pub data CannotStart { message: Text }

fn bad_file(file: cli.File, problem: Str) -> CannotStart {
  CannotStart { message: "{file.path().display()}: {problem}" }
}

fn read_text(file: cli.File) -> Text {
  io.read_text(file.path()) catch e { fail CannotStart { message: e.unquoted() } }
}

pub fn read_schedule(file: cli.File) -> Schedule {
  text = read_text(file)
  input.parse_schedule(text) catch e { fail bad_file(file, "{e}") }
}

pub fn read_lifts(files: [cli.File]) -> List<Lift> {
  // Each lift of each upload is there exactly once, earliest first, and there are no others.
  claim if succeeds { input.parse_lifts.calls.size == files.size }
  claim if succeeds {
    every input.parse_lifts returned parsed {
      every lift in parsed { result.has(lift) }
    }
  }

  claim if succeeds {
    every lift in result {
      any input.parse_lifts returned parsed { parsed.has(lift) }
    }
  }

  claim if succeeds {
    lifts.has_distinct_ids(result) and lifts.is_earliest_first(result)
  }

  claim if succeeds { lifts.fits_in_a_day(result) }

  var uploads = List<List<Lift>>()
  for file in files {
    invariant every input.parse_lifts returned parsed { uploads.has(parsed) }
    invariant every upload in uploads { input.parse_lifts returned upload }

    text = read_text(file)
    uploads.push(input.parse_lifts(text) catch e { fail bad_file(file, "{e}") })
  }

  ordered = lifts.in_order(uploads) catch e {
    fail CannotStart { message: "two different lifts have the id {e.id}" }
  }

  lifts.check_one_day(ordered) catch e {
    (from, to) = (describe(e.earliest, uploads, files), describe(e.latest, uploads, files))
    fail CannotStart { message: "the lifts are 24 hours or more apart, from {from} to {to}" }
  }

  ordered
}

// Names a lift, and the first of the files that has it.
fn describe(lift: Lift, uploads: [List<Lift>], files: [cli.File]) -> Text {
  at = uploads.find_where(upload => upload.has(lift)) else panic("each lift is from an upload")
  "{lift.id} at {lift.time} in {files[at].path().display()}"
}

// A spreadsheet may save the office's remarks in its own encoding. The cells that matter are ASCII.
pub fn read_decisions(file: cli.File, bins: [Bin], uploaded: [Lift]) -> Decisions {
  bytes = io.read(file.path()) catch e { fail CannotStart { message: e.unquoted() } }
  decisions.parse(bytes.utf8_lossy(), bins, uploaded) catch e { fail bad_file(file, "{e}") }
}
