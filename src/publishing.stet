// Takes a release to the index.
import backoff { Backoff }
import ./folders { Folder }
import ./grounds
import ./index { Answer, Index, Uploader }
import ./releases { File, Release, Target }
import ./stops { Stop }
import ./verdicts { Listed }

// Succeeds only if there's nothing left to do. It changes nothing.
pub fn status(release: Release, packages: Index) {
  missing = missing_files_or_stop(release, packages.list(release.target.project))
  if not missing.is_empty() {
    reasons = missing.map(file => "{file.name} isn't on the index yet")
    fail Stop { outcome: :can_finish, reasons }
  }
}

// Succeeds once the index lists every file. It reads the listing again before each upload, and
// before it gives up, since a lost call or another volunteer may have changed it.
pub fn upload_all(folder: Folder, packages: Index, uploader: Uploader) {
  claim if succeeds { grounds.index_has_finished(folder.release) }
  claim if fails Stop(stop) { grounds.warrant(stop.outcome, folder.release) }

  // It can't be called finishable while a name is in use, and may hold someone else's bytes.
  claim if fails Stop(stop) and stop.outcome is :can_finish {
    last Index.list returned listing
      and every Uploader.upload(_, _, file) returned answer {
        answer is not (:name_taken(_) | :name_spent(_))
          or verdicts.is_done(file, folder.release, listing)
      }
  }

  var uploads = Uploads { fewest_missing: folder.release.files.size }
  var missing = folder.release.files
  loop {
    invariant every name: Text {
      uploads.answers.get(name) is not some(:name_spent(_))
        or Uploader.upload returned :name_spent(_)
    }

    invariant every Uploader.upload(_, _, file) returned answer {
      folder.release.files.has(file)
        and (answer is not (:name_taken(_) | :name_spent(_)) or uploads.is_name_in_use(file))
    }

    missing = missing_files_or_stop(
      folder.release,
      packages.list(folder.release.target.project),
    ) catch Stop(stop) {
      fail uploads.with_refusals(stop, missing)
    }

    if missing.is_empty() { return }
    if uploads.stop(missing) is some(stop) { fail stop }

    uploads.note_progress(missing.size)
    match next_upload(folder.release, missing, uploads.answers) {
      some(file) if uploads.is_name_in_use(file) =>
        uploads.wait("the index was slow to list {file.name}")
      some(file) => uploads.note_answer(file, uploader.upload(folder, file))
      none => uploads.wait("the index accepted {missing[0].name}, but doesn't list it yet")
    }
  }
}

pub fn first_upload(release: Release) -> File {
  next_upload(release, release.files, Map()) else panic("a release has a build")
}

// Returns none if the listing has to catch up first.
fn next_upload(release: Release, missing: [File], answers: Map<Text, Answer>) -> File? {
  // Until the first file shows up, the listing may be stale, or another index's altogether.
  is_any_accepted = answers.any((_, answer) => answer is :accepted)
  if missing.size == release.files.size and is_any_accepted { return none }

  // An installer that finds no build for its platform compiles the source bundle, so that has to
  // wait until every build is listed. The other builds needn't wait for each other.
  has_every_build = missing.all(file => file.is_source())
  missing.first_where(file => {
    answers.get(file.name) is not some(:accepted) and (has_every_build or not file.is_source())
  })
}

// What this run knows and the listing may not show yet.
type Uploads {
  answers: Map<Text, Answer> = Map(),  // the index's latest, by the name of the file
  fewest_missing: Size,
  patience: Backoff = Backoff.new(max_attempts: 12, first_delay: 1s, max_delay: 1m),
  obstacle: Text? = none,  // why to give up, unless the next listing says otherwise
}

fn Uploads.note_progress(edit self, missing: Size) {
  if missing < @fewest_missing {
    @fewest_missing = missing
    @patience.reset()
  }
}

fn Uploads.is_name_in_use(self, file: File) -> Bool {
  @answers.get(file.name) is some(:name_taken(_) | :name_spent(_))
}

fn Uploads.note_answer(edit self, file: File, answer: Answer) {
  claim @answers.get(file.name) == answer
  claim every name: Text {
    name == file.name or @answers.get(name) == (old @answers).get(name)
  }

  @answers[file.name] = answer

  // The index may have our file now, so the listing gets its full time.
  if answer is :accepted | :name_taken(_) | :name_spent(_) { @patience.reset() }
  match answer {
    :accepted => Console.print("Uploaded {file.name}")
    :name_taken(_) | :name_spent(_) => {}
    :refused(reason) => @obstacle = cant_upload(file, reason)
    :failed(reason, delay) => @wait(cant_upload(file, reason), delay)
  }
}

fn cant_upload(file: File, reason: Str) -> Text { "can't upload {file.name}: {reason}" }

fn Uploads.wait(edit self, take otherwise: Text, at_least: Duration = 0s) {
  if not @patience.wait(at_least) { @obstacle = otherwise }
}

// Returns none if there's still something to try.
fn Uploads.stop(self, missing: [File]) -> Stop? {
  reason = try @obstacle
  spent = missing.first_where(file => @answers.get(file.name) is some(:name_spent(_)))
  taken = missing.first_where(file => @answers.get(file.name) is some(:name_taken(_)))
  stop = if spent is some(file) {
    Stop(:must_withdraw, "{file.name} was deleted from the index, and can't come back")
  } else if taken is some(file) {
    Stop(:undecided, "the index says that it has {file.name}, but doesn't list it")
  } else {
    // Any other refusal ends the uploads at once, so it's the obstacle, and there's none to add.
    return Stop(:can_finish, reason)
  }

  @with_refusals(stop, missing)
}

// Adds the index's words for each file that it refused, and that's still missing.
fn Uploads.with_refusals(self, take stop: Stop, missing: [File]) -> Stop {
  for file in missing {
    if @answers.get(file.name) is some(:name_taken(words) | :name_spent(words) | :refused(words)) {
      stop.reasons.push(cant_upload(file, words))
    }
  }

  stop
}

// Returns the files that are left to upload, or stops the run if the listing rules that out.
pub fn missing_files_or_stop(release: Release, listing: [Listed]) -> List<File> {
  match verdicts.decide(release, listing) {
    :finished => []
    :can_finish(missing) => missing
    :unverified(files) => fail Stop {
      outcome: :undecided,
      reasons: files.map(listed => "the index gives no SHA-256 hash for {listed.name}"),
    }
    :must_withdraw(files) => fail Stop {
      outcome: :must_withdraw,
      reasons: files.map(listed => describe_conflict(listed, release)),
    }
    :leave_alone(files) => {
      gaps = verdicts.gaps(release.target, release.promised, listing)
      fail Stop {
        outcome: if gaps.is_empty() { :already_whole } else { :fewer_platforms },
        reasons: files.map(listed => describe_conflict(listed, release))
          + gaps.map(file => "the index doesn't list {file}"),
      }
    }
    :marked => fail Stop(:half_withdrawn, marked_on_index(release.target))
  }
}

pub fn marked_on_index(target: Target) -> Text { "the index has {target} marked as withdrawn" }

fn describe_conflict(listed: Listed, release: Release) -> Text {
  if release.files.any(file => file.name == listed.name) {
    "the index has {listed.name} with other bytes"
  } else {
    "the index has {listed.name}, which isn't in the folder"
  }
}
