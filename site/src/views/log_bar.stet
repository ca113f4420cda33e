// Loads and saves logs, and chooses what's on the bench.
import browser
import icons { Icon }
import uploads
import ../bench { Role }
import ../logs { Source }
import ../rules/events { events_of, most_events }
import ../rules/log_file { Problem, Refusal, read_log, write_log }
import ./file_form { FileForm }

// Why the last file wasn't loaded.
var complaint: Text? = none

fn describe(problem: Problem) -> Text {
  match problem {
    :bad_heading => "should be the heading ms,event"
    :not_two_fields => "should have a time, one comma and an event"
    :bad_time => "has a time that isn't whole milliseconds"
    :too_late => "has a time of 8 hours or more"
    :unknown_event =>
      "has an event that isn't serve, drain, pause, resume or a switch's number on this playfield"
    :misfit(:backwards) => "has an earlier time than the event before it"
    :misfit(:no_ball) => "has a drain with no ball in play"
    :misfit(:already_paused) => "has a pause during a pause"
    :misfit(:not_paused) => "has a resume outside a pause"
    :misfit(:too_many) => "is past the limit of {most_events.with_commas()} events"
  }
}

fn explain(refusal: Refusal) -> Text {
  match refusal {
    :bad_line(number, problem) => "Line {number} {describe(problem)}."
    :no_closure => "It has no closure of any switch."
  }
}

// Both buttons share this queue, so that a retest never overtakes its first log.
action load(role: Role, file: File) {
  queue if running

  name = Files.name(file)
  bytes = await Files.read_bytes(file) else {
    @complaint = "{name} wasn't loaded. The browser couldn't read it."
    return
  }

  log = read_log(bytes) catch refusal {
    @complaint = "{name} wasn't loaded. {explain(refusal)}"
    return
  }

  @complaint = none
  if not bench.load_log(role, name, log) {
    @complaint = "{name} wasn't loaded. The first log has been removed."
  }
}

fn save() {
  Files.download(
    if bench.own_log is some(own) {
      File([write_log(own.log.events)], own.name)
    } else {
      File([write_log(events_of(bench.session.recording))], "machine-{bench.machine}.csv")
    }
  )
}

pub view LogBar() {
  <div class="log-bar">
    if bench.first_log is some(first) {
      <div class="segmented" role="group" aria-label="On the bench">
        <Choice source={:machine} label="Invented machines"/>
        <Choice source={:first} label={first.name}/>
        if bench.retest_log is some(retest) {
          <Choice source={:retest} label="Retest: {retest.name}"/>
        }
      </div>
    }
    <LoadButton role={:first}/>
    if bench.first_log is not none { <LoadButton role={:retest}/> }
    <button class="small" on.click={save()}><Icon name={icons.download}/>"Save this log"</button>
    <FileForm/>
    if bench.first_log is not none {
      <button class="small ghost" on.click={bench.remove_logs()}>"Remove my logs"</button>
    }
    if @complaint is some(complaint) {
      <div class="alert danger refusal" role="alert">
        <p>"{complaint} " <button class="link" on.click={@complaint = none}>"Dismiss"</button></p>
      </div>
    }
    if bench.is_unstored {
      <p class="alert warning unstored" role="status">
        "This browser couldn't store the change to your logs. You can carry on, but a reload will "
        "undo it."
      </p>
    }
  </div>
}

table button_label(role: Role) -> Str {
  :first  => "Load a log"
  :retest => "Load a retest"
}

view LoadButton(role: Role) {
  <uploads.FileButton
    class="small"
    multiple={false}
    on.files={for file in value { load(role, file) }}
  >
    <Icon name={icons.upload}/>{button_label(role)}
  </uploads.FileButton>
}

view Choice(source: Source, label: Str) {
  live is_chosen = source == (bench.own_log?.source else :machine)

  <button class="small" aria-pressed={@is_chosen} on.click={bench.show(source)}>
    <span class="file-name">{label}</span>
  </button>
}
